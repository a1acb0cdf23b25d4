// Rounds points and money to the two decimals that are shown. Stamps, ruler marks and plans go by
// the exact figures. Amounts here are in millionths, as a Figure's units and the crew list's totals
// are.
import ./bin { UnitValue }
import ./methods { Method }
import ./scores { Contest, Criterion }

pub fn rounded(millionths: i128) -> i128 {
  require millionths >= 0

  // It has two decimals, it's never more than 0.005 out, and a half goes up.
  claim result % 10_000 == 0
  claim -5000 < result - millionths <= 5000

  (millionths + 5000) / 10_000 * 10_000
}

// The scores are rounded first, so that she gets the same answer by subtracting what she sees.
pub fn points_worse(contest: Contest, method: Method, value: UnitValue) -> i128 {
  claim every winner: Method {
    if contest.winners(value).has(winner) {
      result
        == rounded(contest.score(method, value).units) - rounded(contest.score(winner, value).units)
    }
  }

  // No column looks better than one that's stamped, and none looks as good unless it's stamped too.
  claim result >= 0
  claim (result == 0) == contest.winners(value).has(method)

  // Writing it to two decimals doesn't round it again.
  claim rounded(result) == result

  lowest = min(
    contest.score(:count, value),
    min(contest.score(:weigh, value), contest.score(:trust, value)),
  )
  rounded(contest.score(method, value).units) - rounded(lowest.units)
}

// A score is rounded by itself, and still equals its visible parts added up. That's because minutes
// are in tenths and weights are whole, so only the money part has anything to round.
pub proof fn shown_parts_add_up(contest: Contest, method: Method, value: UnitValue) {
  claim rounded(contest.score(method, value).units)
    == Criterion.all.sum(criterion => rounded(contest.part(method, criterion, value).units))
}
