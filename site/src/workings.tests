import ./bin { Bin }
import ./estimates { Estimates }
import ./helpers { figures_in }
import ./methods { Method }
import ./scores { Figure }

// Works out a sum such as "25 × 0.8 s + 1 × 30 s", as someone checking the paper would.
fn total_of(written: Str) -> Figure {
  terms = figures_in(written).chunks(2).list()
  Figure.units(terms.sum(term => term[0].units / 1_000_000 * term[1].units))
}

test "each written sum rounds up to its estimate" (bin: Bin, rates: Assumptions, method: Method) {
  work = method.work(bin, rates)
  cost = Estimates(bin, rates).get(method)

  // A tenth of a minute is 6 seconds, and a thousandth of a piece is 0.1 percent.
  expect 0 <= Figure(cost.minutes.units * 6) - total_of(time(work, rates)) < 6
  expect 0 <= Figure.units(cost.pieces_at_risk.units * 100_000) - total_of(error(work, rates)) < 0.1
}
