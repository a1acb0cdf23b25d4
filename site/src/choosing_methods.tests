import random
import ./assumptions { Assumptions, Hundredths }
import ./bin { Bin }
import ./estimates { Estimate, Estimates, Tenths }
import ./helpers { board_of }
import ./samples { washers }
import ./scores { Weights }

// Tries every plan, and ranks them as README.md says: by the time over the limit, then by the total
// score, and then bin by bin. It shares no code with `choose`.
fn try_every_plan(stops: [Stop], hours: Hours?) -> List<Method> {
  var plans: List<List<Method>> = [[]]
  for _ in stops {
    plans = plans.flat_map(plan => Method.all.map(method => plan + [method]))
  }

  plans.min_by(plan => rank(stops, plan, hours)) else panic("there's always a plan")
}

fn rank(stops: [Stop], plan: [Method], hours: Hours?) -> (Int, Int, List<(Int, Int, Int)>) {
  var seconds = 0, total = 0, tie_breaks = List<(Int, Int, Int)>()
  for at, method in plan {
    score = stops[at].contest.score(method, stops[at].sheet.bin.unit_value).units
    minutes = stops[at].contest.estimates.get(method).minutes
    seconds += minutes.units * 6
    total += score
    tie_breaks.push((score, -minutes.units, Int(method)))
  }

  overrun = if hours is some(limit) { max(seconds - limit.units * 36, 0) } else { 0 }
  (overrun, total, tie_breaks)
}

// With so few different figures, most of these have equal plans, and tied methods.
test "a small aisle gets the plan that trying them all finds, at every limit" (seed: u32) {
  var rng = random.new(seed), stops = List<Stop>()
  weights = Weights { minutes: rng.below(2), money: 0, packs: rng.below(3) }
  for id in 0..=rng.below(4) {
    costs = List.filled_by(3, _ => Estimate {
      minutes: Tenths.units(2 * rng.below(7)),
      pieces_at_risk: 0,
      packs_opened: rng.below(3),
    })

    estimates = Estimates { count: costs[0], weigh: costs[1], trust: costs[2] }
    stops.push(Stop { sheet: Sheet { id, bin: washers }, contest: Contest { estimates, weights } })
  }

  expect choose(stops, none) == try_every_plan(stops, none)
  for hundredths in 1..=8 {
    hours: Hours = Hundredths.units(hundredths)
    expect choose(stops, hours) == try_every_plan(stops, hours)
  }
}

test "the samples and any other bin get the plan that trying them all finds" (
  bin: Bin,
  weights: Weights,
  assumptions: Assumptions?,
  hours: Hours,
) {
  board = board_of(samples.all[..4] + [bin], weights, assumptions else Assumptions {})
  expect choose(stops_on(board), hours) == try_every_plan(stops_on(board), hours)
}

test "a tie offers only the methods that are no slower than the planned one" {
  stop = stops_on(board_of([washers], Weights { minutes: 0, money: 0, packs: 0 }))[0]
  expect stop.choices(:count) == stop.stamp()
  expect stop.choices(:weigh) == Winners { weigh: true, trust: true }
  expect stop.choices(:trust) == Winners { trust: true }
}
