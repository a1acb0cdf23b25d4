import ./helpers { board_of }
import ./samples { washers }

test "only the earliest bin with that location and item is updated, and it keeps its spelling" {
  twin = Bin { ..washers, location: " A-1", name: "Pins " }
  updated = Bin { ..twin, quantity: 9, unit_value: 8, pack_size: 7, sealed_percent: 6 }
  var board = board_of([washers, twin, washers, twin, washers])
  _ = paste(edit board, "a-1\tPINS\t9\t8\t7\t6", :add_and_update)
  expect board == board_of([washers, updated, washers, twin, washers])
}
