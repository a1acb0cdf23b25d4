// Proves that the ruler never has more than two marks. Nothing here runs.
import ./bands { Band, find_bands, meet_at_a_mark, tells_the_truth }
import ./bin { UnitValue }
import ./methods { Method }
import ./ruler_layout { lay_out }
import ./scores { Contest }

// The flags fly at two heights, so a third could hide one of the others.
pub proof fn two_marks_at_most(contest: Contest, i: Int, j: Int, k: Int) {
  spec drawn = lay_out(find_bands(contest))

  require 0 <= i < j < k < drawn.size

  claim not (drawn[i].has_mark and drawn[j].has_mark and drawn[k].has_mark)

  if i > 0 { stage_climbs(contest, 0, i) }
  stage_climbs(contest, i, j)
  stage_climbs(contest, j, k)
}

// How fast a method's score rises with the unit value.
spec fn slope(contest: Contest, method: Method) -> Int {
  contest.estimates.get(method).pieces_at_risk.units * contest.weights.money
}

// The lead only passes to a score that rises more slowly. So this counts the methods that have been
// left behind, from 0 to 2. A band that's one value wide is marked as a tie even if its winners
// never part, and that counts too.
spec fn stage(contest: Contest, band: Band) -> Int {
  is_parting = any method: Method {
    band.winners.has(method) and is_left_behind(contest, band, method)
  }

  Int(is_left_behind(contest, band, :count))
    + Int(is_left_behind(contest, band, :weigh))
    + Int(is_left_behind(contest, band, :trust))
    + Int(band.is_tie_at_one_value() and not is_parting)
}

spec fn is_left_behind(contest: Contest, band: Band, method: Method) -> Bool {
  any winner: Method {
    band.winners.has(winner) and slope(contest, winner) < slope(contest, method)
  }
}

// The stage never falls along the ruler, and it rises at each mark.
proof fn stage_climbs(contest: Contest, i: Int, j: Int) {
  spec bands = find_bands(contest)

  require 0 <= i < j < bands.size

  claim Int(bands[i].is_tie_at_one_value()) <= stage(contest, bands[i])
  claim stage(contest, bands[i]) + Int(lay_out(bands)[j].has_mark) <= stage(contest, bands[j]) <= 2

  if i < j - 1 { stage_climbs(contest, i, j - 1) }
  stage_of_next_band(contest, bands[j - 1], bands[j])
}

proof fn stage_of_next_band(contest: Contest, cheap: Band, dear: Band) {
  spec has_mark = dear.is_tie_at_one_value() or not cheap.is_tie_at_one_value()

  require tells_the_truth(cheap, contest) and tells_the_truth(dear, contest)
  require meet_at_a_mark(cheap, dear)

  claim Int(cheap.is_tie_at_one_value()) <= stage(contest, cheap)
  claim stage(contest, cheap) + Int(has_mark) <= stage(contest, dear) <= 2

  // Both ends of a band have its winners.
  prove contest.winners(cheap.from) == cheap.winners
    and contest.winners(cheap.to) == cheap.winners
    and contest.winners(dear.from) == dear.winners
    and contest.winners(dear.to) == dear.winners

  slower_rise_takes_over(contest, cheap.to, dear.from)
  if cheap.from < cheap.to { slower_rise_takes_over(contest, cheap.from, cheap.to) }
  if dear.from < dear.to { slower_rise_takes_over(contest, dear.from, dear.to) }
}

// Two winners whose scores rise equally fast are tied everywhere.
proof fn slower_rise_takes_over(contest: Contest, cheap: UnitValue, dear: UnitValue) {
  spec (earlier, later) = (contest.winners(cheap), contest.winners(dear))

  require cheap < dear

  claim every a: Method {
    every b: Method {
      if earlier.has(a) and later.has(b) {
        slope(contest, b) < slope(contest, a)
          or (slope(contest, b) == slope(contest, a) and earlier.has(b) and later.has(a))
      }
    }
  }
}
