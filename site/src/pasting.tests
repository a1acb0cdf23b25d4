import ./samples { washers }

test "only the earliest bin with that location and item is updated, and it keeps its spelling" {
  var board = Board()
  twin = Bin { ..washers, location: " A-1", name: "Pins " }
  for id in [1, 3] { board.set_bin(id, twin) }
  var expected = copy board
  expected.set_bin(1, Bin { ..twin, quantity: 9, unit_value: 8, pack_size: 7, sealed_percent: 6 })

  _ = paste(edit board, "a-1\tPINS\t9\t8\t7\t6", :add_and_update)
  expect board == expected
}
