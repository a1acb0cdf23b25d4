fn bin(options: [(Size, Int)]) -> Options {
  Options { all: options.map(((delay, score)) => Option { delay, score }) }
}

test "two modest savings beat the one that's best for its time, and may use all that's spare" {
  bins = [bin([(0, 70), (6, 0)]), bin([(0, 50), (5, 0)]), bin([(0, 50), (5, 0)])]
  expect solve(bins, 10) == [0, 1, 1]
  expect solve(bins, 9) == [1, 0, 0]
  expect solve(bins, 0) == [0, 0, 0]
}

test "between equal plans, the first bin gets its later option" {
  same = bin([(0, 20), (1, 10), (2, 0)])
  expect solve([same, same, same], 3) == [2, 1, 0]
}

test "totals too large for an Int are still told apart by one" {
  dear = 1_000_000_000_000_000_000
  bins = List.filled_by(20, at => bin([(0, dear + Int(at == 13)), (1, 0)]))
  expect solve(bins, 1) == List.filled_by(20, at => u8(at == 13))
}
