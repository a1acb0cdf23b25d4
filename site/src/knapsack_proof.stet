// Says what the search's tables hold. Nothing here runs.
import ./knapsack { Options }

// The lowest score that the bins from `at` onward can make with this much spare time.
pub spec fn lowest_from(bins: [Options], at: Int, spare: Int) -> Int {
  if at < 0 or at >= bins.size { return 0 }

  all = bins[at].all
  first = all[0].score + lowest_from(bins, at + 1, spare)
  second = if all.size > 1 and all[1].delay <= spare {
    all[1].score + lowest_from(bins, at + 1, spare - all[1].delay)
  } else {
    first
  }

  third = if all.size > 2 and all[2].delay <= spare {
    all[2].score + lowest_from(bins, at + 1, spare - all[2].delay)
  } else {
    first
  }

  min(first, min(second, third))
}

pub spec fn can_pick(bins: [Options], at: Int, spare: Int, pick: Int) -> Bool {
  0 <= at < bins.size and 0 <= pick < bins[at].all.size and bins[at].all[pick].delay <= spare
}

pub spec fn lowest_with(bins: [Options], at: Int, spare: Int, pick: Int) -> Int {
  require can_pick(bins, at, spare, pick)

  bins[at].all[pick].score + lowest_from(bins, at + 1, spare - bins[at].all[pick].delay)
}

// Of the first `tried` options, `pick` is the last of those with the lowest total.
pub spec fn leads(bins: [Options], at: Int, spare: Int, pick: Int, total: Int, tried: Int) -> Bool {
  pick < tried
    and can_pick(bins, at, spare, pick)
    and total == lowest_with(bins, at, spare, pick)
    and every other in 0..3 {
      if other < tried and can_pick(bins, at, spare, other) {
        total + Int(other > pick) <= lowest_with(bins, at, spare, other)
      }
    }
}

pub spec fn is_best_pick(bins: [Options], at: Int, spare: Int, pick: Int) -> Bool {
  leads(bins, at, spare, pick, lowest_from(bins, at, spare), 3)
}

pub spec fn is_table_for(bins: [Options], at: Int, picks: [u8]) -> Bool {
  every spare in 0..picks.size { is_best_pick(bins, at, spare, picks[spare]) }
}

// From `at` onward, each bin has its best pick for the time that's left.
pub spec fn is_best_from(bins: [Options], picks: [u8], at: Int, spare: Int) -> Bool {
  if picks.size != bins.size or at < 0 or spare < 0 { return false }

  at >= bins.size
    or (is_best_pick(bins, at, spare, picks[at])
      and is_best_from(bins, picks, at + 1, spare - bins[at].all[picks[at]].delay))
}

pub spec fn is_step(bins: [Options], at: Int, pick: Int, before: Int, after: Int) -> Bool {
  is_best_pick(bins, at, before, pick) and after == before - bins[at].all[pick].delay
}

pub proof fn steps_are_best(bins: [Options], picks: [u8], lefts: [Int], at: Int) {
  require 0 <= at <= bins.size
    and picks.size == bins.size
    and lefts.size == bins.size + 1
    and lefts[at] >= 0
  require every done in 0..bins.size {
    is_step(bins, done, picks[done], lefts[done], lefts[done + 1])
  }

  claim is_best_from(bins, picks, at, lefts[at])

  if at < bins.size { steps_are_best(bins, picks, lefts, at + 1) }
}
