fn ids(board: Board) -> List<Int> { board.sheets.map(sheet => sheet.id) }

test "a removed sheet goes back in its place once, even after another was added" {
  var board = Board()
  last = board.sheet_or_first(4)
  board.remove(4)
  expect board.add(samples.washers) == 5
  expect board.restore(last) == 4
  expect board.restore(last) == 4
  expect ids(board) == [0, 1, 2, 3, 4, 5]
}

test "the last sheet stays, and an edit to one that's gone changes nothing" {
  var board = Board()
  for id in 0..5 { board.remove(id) }
  board.set_bin(0, samples.washers)
  expect ids(board) == [4] and board.sheet_or_first(0).bin.name == "Odd springs"
}

test "a board reads back as it was saved" (board: Board) {
  expect json.decode<Board>(json.encode(board)) == board
}

test "a board from the first version keeps all its bins, even two that shared an id" {
  old_board = BoardV1 {
    sheets: [Sheet { id: 5, bin: samples.washers }, Sheet { id: 5, bin: samples.bearings }],
    weights: Weights { packs: 9 },
    assumptions: Assumptions { sample_size: 7 },
    next_id: 5,
  }

  board = json.decode_saved<Board>(json.encode(old_board))
  expect ids(board) == [0, 1]
  expect board.sheets.map(sheet => sheet.bin) == [samples.washers, samples.bearings]
  expect board.weights == old_board.weights and board.assumptions == old_board.assumptions
}
