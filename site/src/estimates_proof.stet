// Proves how little the rounding of estimates can move the stamp. Nothing here runs.
import ./assumptions { Assumptions }
import ./bin { Bin }
import ./estimates { Estimates, exact_error, exact_time }
import ./methods { Method, Work }
import ./scores { Contest, Weights }

// However dear the part, rounding only decides between methods that are within six seconds' work
// of each other. An error rate with two decimals can add a thousandth of a piece to that.
pub proof fn rounding_only_decides_near_ties(
  bin: Bin,
  rates: Assumptions,
  weights: Weights,
  winner: Method,
  other: Method,
) {
  require Contest { estimates: Estimates(bin, rates), weights }.winners(bin.unit_value).has(winner)

  claim unrounded_score(winner, bin, rates, weights)
    <= unrounded_score(other, bin, rates, weights) + leeway(bin, rates, weights)

  // Rounding took nothing off the winner's score, and added no more than the leeway to the other's.
  rounding_adds_little(winner, bin, rates, weights)
  rounding_adds_little(other, bin, rates, weights)
}

// A point is cut into this many parts, so that an unrounded score is a whole number of them.
const fine_point = 30_000_000

spec fn unrounded_score(method: Method, bin: Bin, rates: Assumptions, weights: Weights) -> Int {
  work = method.work(bin, rates)
  fine_point / 6000 * exact_time(work, rates) * weights.minutes
    + fine_point / 10_000_000 * exact_error(work, rates) * bin.unit_value.units * weights.money
    + fine_point * work.packs_opened * weights.packs
}

spec fn leeway(bin: Bin, rates: Assumptions, weights: Weights) -> Int {
  six_seconds = fine_point / 10 * weights.minutes
  thousandth_of_a_piece = fine_point / 1_000_000 * bin.unit_value.units * weights.money
  if has_errors_in_tenths(rates) { six_seconds } else { six_seconds + thousandth_of_a_piece }
}

spec fn has_errors_in_tenths(rates: Assumptions) -> Bool {
  rates.hand_error.units % 10 == 0
    and rates.weighing_error.units % 10 == 0
    and rates.pack_error.units % 10 == 0
}

proof fn rounding_adds_little(method: Method, bin: Bin, rates: Assumptions, weights: Weights) {
  spec contest = Contest { estimates: Estimates(bin, rates), weights }
  spec added = fine_point / 1_000_000 * contest.score(method, bin.unit_value).units
    - unrounded_score(method, bin, rates, weights)

  claim 0 <= added <= leeway(bin, rates, weights)

  spec (work, cost) = (method.work(bin, rates), contest.estimates.get(method))
  spec added_time = 600 * cost.minutes.units - exact_time(work, rates)
  spec added_error = 10 * cost.pieces_at_risk.units - exact_error(work, rates)
  prove 0 <= added_time < 600 and 0 <= added_error < 10

  // All that it adds comes from those two, at their weights.
  prove added
    == fine_point / 6000 * added_time * weights.minutes
      + fine_point / 10_000_000 * added_error * bin.unit_value.units * weights.money
}
