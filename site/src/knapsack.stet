// Picks one option for each bin, for the lowest total score in the time that there is.

// The delay is how much longer an option takes than its bin's quickest, in tenths of a minute.
pub data Option { delay: Size, score: WideInt }

// Between equal plans, the first bin where they differ gets the option that's later in its list.
pub data Options { all: List<Option> } where 1 <= all.size <= 3 and all[0].delay == 0

export fn solve(bins: [Options], spare: Size) -> List<u8> {
  var bound = i128(0)
  for options in bins {
    for option in options.all { bound += i128(option.score).abs() }
  }

  if bound <= Int.max_value() { return search<Int>(bins, spare) }

  // Ten of the dearest bins can overflow an Int. Wider sums take three times as long.
  search<i128>(bins, spare)
}

trait Total { plus(self, score: Int) -> Self }

Int is Total {
  fn plus(self, score: Int) -> Int { self + score }
}

i128 is Total {
  fn plus(self, score: Int) -> i128 { self + score }
}

// Works back from the last bin, and finds the lowest score that the bins from there on can make
// with each amount of spare time. So it takes bins × spare steps, however alike the bins are.
fn search<T: Number + Total>(bins: [Options], spare: Size) -> List<u8> {
  zero: T = 0
  var lowest = List.filled(spare + 1, zero), totals = List.filled(spare + 1, zero)
  var tables = List.filled(bins.size, List<u8>())
  for at in reverse 0..bins.size {
    tables[at] = put_in_front(bins[at], lowest, edit totals)
    lowest = replace(edit totals, lowest)
  }

  var picks = List<u8>(), left: Size = spare
  for at in 0..bins.size {
    pick = tables[at][left]
    picks.push(pick)
    left -= bins[at].all[pick].delay
  }

  picks
}

// Given the lowest scores of the bins after this one, fills in those with it, and returns its pick
// for each amount of spare time.
simd fn put_in_front<T: Number + Total>(
  options: Options,
  after: [T],
  edit totals: [T],
) -> List<u8> {
  require totals.size == after.size

  first = options.all[0].score
  for spare in 0..after.size { totals[spare] = after[spare].plus(first) }

  var picks = List.filled(after.size, u8(0))
  for pick in 1..options.all.size {
    (delay, score) = (options.all[pick].delay, options.all[pick].score)
    for spare in delay..after.size {
      // With a branch here, the search takes twice as long.
      total = after[spare - delay].plus(score)
      picks[spare] = if total <= totals[spare] { u8(pick) } else { picks[spare] }
      totals[spare] = min(total, totals[spare])
    }
  }

  picks
}
