import ./bin { Bin }
import ./estimates { Estimates }
import ./helpers { figures_in }
import ./methods { Method }
import ./scores { Figure }

// Works out a sum such as "25 × 0.8 s + 1 × 30 s", as someone checking the paper would.
fn total_of(written: Str) -> Figure {
  terms = figures_in(written).chunks(2).list()
  Figure.units(terms.sum(term => term[0].units / 10_000 * term[1].units))
}

test "each written sum rounds up to its estimate" (bin: Bin, rates: Assumptions, method: Method) {
  work = method.work(bin, rates)
  cost = Estimates(bin, rates).get(method)

  // A tenth is 6 seconds of a minute, and 10 percent of a piece.
  expect 0 <= Figure(cost.minutes.units * 6) - total_of(time(work, rates)) < 6
  expect 0 <= Figure(cost.pieces_at_risk.units * 10) - total_of(error(work, rates)) < 10
}
