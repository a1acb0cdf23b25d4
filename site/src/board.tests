fn ids(board: Board) -> List<Int> { board.sheets.map(sheet => sheet.id) }

test "a removed sheet goes back in its place once, even after another was added" {
  var board = Board()
  last = board.sheet_or_first(4)
  board.remove(4)
  expect board.add(samples.washers) == 5
  board.restore(last)
  board.restore(last)
  expect ids(board) == [0, 1, 2, 3, 4, 5]
}

test "the last sheet stays, and an edit to one that's gone changes nothing" {
  var board = Board()
  for id in 0..5 { board.remove(id) }
  board.set_bin(0, samples.washers)
  expect ids(board) == [4] and board.sheet_or_first(0).bin.name == "Odd springs"
}

test "a board reads back as it was saved" (board: Board) {
  expect json.decode<Board>(json.encode(board)) == board
}
