// Rounds points and money to the decimals that are shown. Stamps, ruler marks and plans go by the
// exact figures.
import ./bin { UnitValue }
import ./methods { Method }
import ./scores { Contest, Criterion, Figure, Millionths }

pub type Decimals = Int where 2 <= it <= 6

// What a 1 in the last decimal is worth.
pub table last_place(decimals: Decimals) -> Millionths {
  2    => 10_000
  3    => 1000
  4    => 100
  5    => 10
  else => 1
}

pub fn rounded(amount: Millionths, decimals: Decimals) -> Millionths {
  require amount >= 0

  // It has that many decimals, it's never more than half of the last one out, and a half goes up.
  claim result % last_place(decimals) == 0
  claim -last_place(decimals) < 2 * (result - amount) <= last_place(decimals)

  step = last_place(decimals)
  (amount + step / 2) / step * step
}

// The decimals for a sheet's parts, scores and "points worse".
pub fn decimals_for(contest: Contest, value: UnitValue) -> Decimals {
  claim tells_apart(contest, value, result)
  claim every fewer: Decimals { fewer >= result or not tells_apart(contest, value, fewer) }

  // Scores that differ at one length can read the same at the next, so each is tried afresh.
  winners = contest.winners(value)
  for decimals in 2..6 {
    if Method.all.all(it => winners.has(it) or points_worse(contest, it, value, decimals) > 0) {
      return decimals
    }
  }

  6
}

// A column's score reads the same as a winner's exactly when it's a winner too.
spec fn tells_apart(contest: Contest, value: UnitValue, decimals: Decimals) -> Bool {
  every winner: Method {
    every other: Method {
      if contest.winners(value).has(winner) {
        contest.winners(value).has(other)
          == (rounded(contest.score(other, value).millionths(), decimals)
            == rounded(contest.score(winner, value).millionths(), decimals))
      }
    }
  }
}

// The scores are rounded first, so that she gets the same answer by subtracting what she sees.
pub fn points_worse(
  contest: Contest,
  method: Method,
  value: UnitValue,
  decimals: Decimals,
) -> Millionths {
  claim every winner: Method {
    if contest.winners(value).has(winner) {
      result
        == rounded(contest.score(method, value).millionths(), decimals)
          - rounded(contest.score(winner, value).millionths(), decimals)
    }
  }

  // No column looks better than one that's stamped.
  claim result >= 0

  // Writing it out doesn't round it again.
  claim rounded(result, decimals) == result

  lowest = contest.scores(value).lowest()
  rounded(contest.score(method, value).millionths(), decimals)
    - rounded(lowest.millionths(), decimals)
}

// No column looks as good as one that's stamped, unless it's stamped too.
pub proof fn only_a_winner_is_no_worse(contest: Contest, method: Method, value: UnitValue) {
  claim (points_worse(contest, method, value, decimals_for(contest, value)) == 0)
    == contest.winners(value).has(method)
}

// A score is rounded by itself, and still equals its visible parts added up. That's because minutes
// are in tenths and weights are whole, so only the money part has anything to round.
pub proof fn shown_parts_add_up(
  contest: Contest,
  method: Method,
  value: UnitValue,
  decimals: Decimals,
) {
  claim rounded(contest.score(method, value).millionths(), decimals)
    == Criterion.all.sum(it => rounded(contest.part(method, it, value).millionths(), decimals))

  // The other two parts are whole numbers of tenths.
  spec cost = contest.estimates.get(method)
  spec minutes = cost.minutes.units * contest.weights.minutes
  spec money = contest.part(method, :money, value)
  spec packs = 10 * cost.packs_opened * contest.weights.packs
  tenths_need_no_rounding(minutes, 0, decimals)
  tenths_need_no_rounding(packs, 0, decimals)
  tenths_need_no_rounding(minutes + packs, money, decimals)
}

proof fn tenths_need_no_rounding(tenths: Size, rest: Figure, decimals: Decimals) {
  spec whole = Millionths(100_000 * tenths)

  require rest >= 0

  claim rounded(whole + rest.millionths(), decimals) == whole + rounded(rest.millionths(), decimals)
}
