import test_tabs { css, open_tab }
import ./assumptions { Assumptions }
import ./bin { Bin }
import ./helpers { board_with, open_board, totals_on }
import ./samples { washers }
import ./scores { Weights }

with test_tabs

test "the samples' totals" {
  tab = open_tab("/")
  expect totals_on(tab) == ["40.9", "$18.141", "16", "286.305"]
  expect tab.texts(css(".duration")) == ["0 h 40.9 min"]
}

test "a dozen of the dearest bins add up exactly" {
  bin = Bin { ..washers, quantity: 10_000_000, unit_value: 10_000, sealed_percent: 0 }
  rates = Assumptions { hand_error: 100, weighing_error: 100 }
  var board = board_with(bin, Weights { minutes: 0, money: 10 }, rates)
  for id in 1..5 { board.remove(id) }
  for _ in 0..11 { _ = board.add(bin) }
  expect totals_on(open_board(board))
    == ["1,600,000.8", "$1,200,000,000,000.00", "0", "12,000,000,000,000.00"]
}
