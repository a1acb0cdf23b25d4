import ./assumptions { Assumptions }
import ./methods { Method }
import ./scores { Millionths }

// Returns the number that follows these words, or 0 if the orders have no such step.
fn number_after(orders: Str, words: Str) -> Int {
  rest = orders.cut_text("{words} ").1 else return 0
  rest.cut(' ').0.replace(",", "").to_int() else panic("a step has no number")
}

test "the crew's orders give all of the work" (bin: Bin, rates: Assumptions, method: Method) {
  work = method.work(bin, rates)
  orders = instructions(work)
  expect number_after(orders, "Tally") == work.packs_tallied
  expect number_after(orders, "Open") == work.packs_opened
  expect number_after(orders, "Count") == work.pieces_counted
  expect number_after(orders, "Weigh the rest in") == work.scale_loads
}

expect [duration(59.9), duration(60), duration(61.6)]
  == ["0 h 59.9 min", "1 h 0.0 min", "1 h 1.6 min"]

test "a change is rounded by its size, and keeps its direction" {
  for (extra_money, words) in [
    (11_625_000, "$11.63 more"),
    (-11_625_000, "$11.63 less"),
    (4999, "$0.00 more"),
    (-4999, "$0.00 less"),
  ] {
    expect changes(Fit { spare: 0, rows_changed: 2, extra_money: Millionths(extra_money) })
      == "2 rows differ from their stamps, with {words} at risk than with no limit."
  }
}
