import ./history { History }
import ./samples { washers }

fn undo(edit board: Board, done: Paste, mode: Mode) {
  var steps = History()
  step = steps.add_paste(done, mode)
  _ = steps.undo(step, edit board)
}

test "only the earliest bin with that location and item is updated, and it keeps its spelling" {
  var board = Board()
  twin = Bin { ..washers, location: " A-1", name: "Pins " }
  for id in [1, 3] { board.set_bin(id, twin) }
  var expected = copy board
  expected.set_bin(1, Bin { ..twin, quantity: 9, unit_value: 8, pack_size: 7, sealed_percent: 6 })

  _ = paste(edit board, "a-1\tPINS\t9\t8\t7\t6", :add_and_update)
  expect board == expected
}

test "Undo straight after a paste gives back the same sheets" (figures: List<Bin>, mode: Mode) {
  var text = "Z\tPins\t1\t1\t1\t0\n"
  for at, bin in figures {
    name = samples.all.get(at)?.name else "Bin {at}"
    text.add("\t{name}\t{bin.quantity}\t{bin.unit_value}\t{bin.pack_size}\t{bin.sealed_percent}\n")
  }

  var board = Board()
  done = paste(edit board, text, mode)
  undo(edit board, done, mode)
  expect board.sheets == Board().sheets
}

test "Undo keeps each figure that was retyped, and leaves a removed bin removed" {
  var board = Board()
  done = paste(edit board, "\tM6 washers\t9\t8\t7\t6\n\tFlange nuts\t9\t8\t7\t6", :add_and_update)
  board.set_bin(0, Bin { ..board.sheets[0].bin, location: "B", pack_size: 3 })
  board.remove(1)
  board.hours = 2
  undo(edit board, done, :add_and_update)
  expect board.sheets[0].bin == Bin { ..washers, location: "B", pack_size: 3 }
  expect board.sheets[1..] == Board().sheets[2..] and board.hours == 2
}

test "Undo keeps a pasted bin that was edited, and a bin that was added" (mode: Mode) {
  var board = Board()
  done = paste(edit board, "A\tPins\t9\t8\t7\t6\nB\tClips\t9\t8\t7\t6", mode)
  clips = Bin { ..done.added[1].bin, quantity: 10 }
  board.set_bin(done.added[1].id, clips)
  _ = board.add(washers)
  undo(edit board, done, mode)
  expect board.sheets.map(sheet => sheet.bin) == samples.all + [clips, washers]
}
