// Divides the ruler of unit values into bands, each with its own winners.
import ./bin { Dollars, UnitValue, highest_value, lowest_value }
import ./methods { Method }
import ./scores { Contest, Winners }

// Both ends are in the band. A tie at exactly one value is a band too.
pub data Band { from: UnitValue, to: UnitValue, winners: Winners }

pub fn Band.has(self, value: UnitValue) -> Bool { @from <= value <= @to }

pub fn Band.is_tie_at_one_value(self) -> Bool { @from == @to and @winners.is_tie() }

pub spec fn tells_the_truth(band: Band, contest: Contest) -> Bool {
  band.from <= band.to and every value: UnitValue {
    if band.has(value) { contest.winners(value) == band.winners }
  }
}

// Between two bands there's no gap and no overlap, and the winners really do change.
pub spec fn meet_at_a_mark(left: Band, right: Band) -> Bool {
  right.from.units == left.to.units + 1 and right.winners != left.winners
}

pub fn find_bands(contest: Contest) -> List<Band> {
  claim result.first()?.from == lowest_value and result.last()?.to == highest_value
  claim every i in 1..result.size { meet_at_a_mark(result[i - 1], result[i]) }
  claim every band in result { tells_the_truth(band, contest) }
  claim never panics

  var band = band_from(lowest_value, contest)
  var bands: List<Band> = [band]
  while band.to < highest_value {
    invariant bands.last() == band
    invariant band.to == highest_value or contest.winners(band.to + 0.001) != band.winners

    band = band_from(band.to + 0.001, contest)
    bands.push(band)
  }

  bands
}

// Searches with the function that places the stamp. Solving for where two scores cross would be a
// second way to pick a winner, which could disagree with the first.
fn band_from(from: UnitValue, contest: Contest) -> Band {
  claim result.from == from and tells_the_truth(result, contest)
  claim result.to == highest_value or contest.winners(result.to + 0.001) != result.winners

  winners = contest.winners(from)
  var inside: UnitValue = from, outside = highest_value + 0.001
  while outside - inside > 0.001 {
    invariant from <= inside < outside <= highest_value + 0.001

    // The band ends somewhere from `inside` up to just before `outside`.
    invariant contest.winners(inside) == winners
    invariant outside > highest_value or contest.winners(outside) != winners

    middle = Dollars.units((inside.units + outside.units) / 2)
    if contest.winners(middle) == winners { inside = middle } else { outside = middle }
  }

  prove every value: UnitValue {
    if from <= value <= inside { contest.winners(value) == winners }
  } by {
    if from <= value <= inside { same_winners_between(contest, from, value, inside) }
  }

  Band { from, to: inside, winners }
}

// Each score is a straight line in the unit value, so two of them can't cross and cross back.
proof fn same_winners_between(contest: Contest, low: UnitValue, value: UnitValue, high: UnitValue) {
  require low <= value <= high and contest.winners(low) == contest.winners(high)
  claim contest.winners(value) == contest.winners(low)

  gap_moves_one_way(contest, :count, :weigh, low, value, high)
  gap_moves_one_way(contest, :count, :trust, low, value, high)
  gap_moves_one_way(contest, :weigh, :trust, low, value, high)
}

spec fn gap(contest: Contest, a: Method, b: Method, value: UnitValue) -> Int {
  contest.score(a, value).units - contest.score(b, value).units
}

proof fn gap_moves_one_way(
  contest: Contest,
  a: Method,
  b: Method,
  low: UnitValue,
  value: UnitValue,
  high: UnitValue,
) {
  require low <= value <= high
  claim gap(contest, a, b, low) <= gap(contest, a, b, value) <= gap(contest, a, b, high)
    or gap(contest, a, b, low) >= gap(contest, a, b, value) >= gap(contest, a, b, high)

  spec risk_gap =
    contest.estimates.get(a).pieces_at_risk.units - contest.estimates.get(b).pieces_at_risk.units
  spec slope = risk_gap * contest.weights.money

  // The gap changes at one rate, both below the value and above it.
  prove gap(contest, a, b, value) - gap(contest, a, b, low) == slope * (value.units - low.units)
    and gap(contest, a, b, high) - gap(contest, a, b, value) == slope * (high.units - value.units)
}
