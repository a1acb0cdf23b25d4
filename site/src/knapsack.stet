// Picks one option for each bin, for the lowest total score in the time that there is.
import ./knapsack_proof { is_best_from, is_step, is_table_for, leads, lowest_from, steps_are_best }

// The delay is how much longer an option takes than its bin's quickest, in tenths of a minute.
// Scores are only added up and compared here, so they can be in any unit.
pub data Option { delay: Size, score: WideInt }

// Between equal plans, the first bin where they differ gets the option that's later in its list.
pub data Options { all: List<Option> } where 1 <= all.size <= 3 and all[0].delay == 0

export fn solve(bins: [Options], spare: Size) -> List<u8> {
  claim is_best_from(bins, result, 0, spare)

  var bound = i128(0)
  for options in bins {
    for option in options.all { bound += i128(option.score).abs() }
  }

  if bound <= Int.max_value() { return search<Int>(bins, spare) }

  // Ten of the dearest bins can overflow an Int. Wider sums take three times as long.
  search<i128>(bins, spare)
}

// A sum of scores, in either width. The claims compare them by `wide`.
trait Total {
  plus(self, score: Int) -> Self
  wide(self) -> i128
}

Int is Total {
  fn plus(self, score: Int) -> Int { self + score }
  fn wide(self) -> i128 { self }
}

i128 is Total {
  fn plus(self, score: Int) -> i128 { self + score }
  fn wide(self) -> i128 { self }
}

// Works back from the last bin, and finds the lowest score that the bins from there on can make
// with each amount of spare time. So it takes bins × spare steps, however alike the bins are.
fn search<T: Number + Total>(bins: [Options], spare: Size) -> List<u8> {
  claim is_best_from(bins, result, 0, spare)

  zero: T = 0
  var lowest = List.filled(spare + 1, zero), totals = List.filled(spare + 1, zero)
  var tables = List.filled(bins.size, List<u8>())
  for at in reverse 0..bins.size {
    // Only the latest row of scores is kept, but every bin keeps its table of picks.
    invariant lowest.size == spare + 1
      and every left in 0..=spare { lowest[left].wide() == lowest_from(bins, at, left) }

    tables[at] = put_in_front(bins, at, lowest, edit totals)
    lowest = replace(edit totals, lowest)
  }

  read_off(bins, tables, spare)
}

// Follows the tables from the first bin, with the time that each pick leaves.
fn read_off(bins: [Options], tables: [List<u8>], spare: Size) -> List<u8> {
  proved require tables.size == bins.size
  proved require every at in 0..bins.size {
    tables[at].size == spare + 1 and is_table_for(bins, at, tables[at])
  }

  claim is_best_from(bins, result, 0, spare)

  var picks = List<u8>(), left: Size = spare
  spec var lefts: [Int] = [spare]
  for at in 0..bins.size {
    invariant picks.size == at
      and lefts.size == at + 1
      and lefts[0] == spare
      and lefts[at] == left
      and left <= spare

    pick = tables[at][left]
    picks.push(pick)
    left -= bins[at].all[pick].delay
    spec lefts = lefts + [left]
  }

  proof steps_are_best(bins, picks, lefts, 0)
  picks
}

// Given the lowest scores of the bins after this one, fills in those with it, and returns its pick
// for each amount of spare time.
simd fn put_in_front<T: Number + Total>(
  bins: [Options],
  at: Size,
  after: [T],
  edit totals: [T],
) -> List<u8> {
  require at < bins.size and totals.size == after.size
  proved require every left in 0..after.size {
    after[left].wide() == lowest_from(bins, at + 1, left)
  }

  claim result.size == after.size and is_table_for(bins, at, result)
  claim every left in 0..after.size { totals[left].wide() == lowest_from(bins, at, left) }

  options = bins[at]
  first = options.all[0].score
  for spare in 0..after.size { totals[spare] = after[spare].plus(first) }

  var picks = List.filled(after.size, u8(0))
  for pick in 1..options.all.size {
    (delay, score) = (options.all[pick].delay, options.all[pick].score)
    for spare in delay..after.size {
      invariant every left in 0..after.size {
        leads(
          bins,
          at,
          left,
          picks[left],
          totals[left].wide(),
          if left < spare { pick + 1 } else { pick },
        )
      }

      // This is written without a branch, which would be hard to predict.
      total = after[spare - delay].plus(score)
      picks[spare] = if total <= totals[spare] { u8(pick) } else { picks[spare] }
      totals[spare] = min(total, totals[spare])
    }
  }

  picks
}
