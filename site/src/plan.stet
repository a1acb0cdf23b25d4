// All that the crew list shows: a job for each bin, and what they add up to. The methods come from
// choosing_methods.stet, and live_plan.stet keeps the plan on the page up to date.
import ./board { Board }
import ./choosing_methods { Stop, choose, stops_on, time_in }
import ./estimates { Tenths }
import ./jobs { Job, job_for }
import ./methods { Method }
import ./scores { Criterion, Millionths }
import ./wording

pub data Totals {
  minutes: Tenths = 0,
  money: Millionths = 0,
  packs: Int = 0,
  score: Millionths = 0,
}

// What a limit on the hours has done. The spare minutes are below zero if nothing fits.
pub data Fit { spare: Tenths, rows_changed: Int, extra_money: Millionths }

// The jobs are in walking order.
pub data Plan { jobs: List<Job>, totals: Totals, fit: Fit? }

pub fn Plan.new(board: Board) -> Plan {
  spec walk = stops_on(board)
  spec chosen = choose(walk, board.hours)

  claim result.jobs.size == walk.size and every at, job in result.jobs {
    job.id == walk[at].sheet.id and job.method == wording.verdict(walk[at].choices(chosen[at]))
  }

  claim adds_up(result.totals, walk, chosen, walk.size)
  claim (result.fit is none) == (board.hours is none)
  claim if result.fit is some(fit) and board.hours is some(hours) {
    6 * (result.totals.minutes.units + fit.spare.units) == 36 * hours.units
  }

  stops = stops_on(board)
  planned = choose(stops, board.hours)
  rows = List.filled_by(stops.size, at => job_for(at, stops[at], planned[at], board.assumptions))
  totals = add_up(stops, planned)
  hours = board.hours else return Plan { jobs: rows, totals, fit: none }

  fit = Fit {
    spare: Tenths.units(time_in(hours)) - totals.minutes,
    rows_changed: rows.count(job => job.differs_from_stamp),
    extra_money: totals.money - add_up(stops, choose(stops, none)).money,
  }

  Plan { jobs: rows, totals, fit }
}

fn add_up(stops: [Stop], planned: [Method]) -> Totals {
  require planned.size == stops.size
  claim adds_up(result, stops, planned, stops.size)

  var totals = Totals {}
  for at, stop in stops {
    estimate = stop.contest.estimates.get(planned[at])
    money = stop.contest.measure(planned[at], :money, stop.sheet.bin.unit_value)
    totals.minutes += estimate.minutes
    totals.money += money.millionths()
    totals.packs += estimate.packs_opened
    totals.score += stop.score(planned[at]).millionths()
  }

  totals
}

spec fn adds_up(totals: Totals, stops: [Stop], planned: [Method], count: Int) -> Bool {
  100_000 * totals.minutes.units == sum_on_sheets(stops, planned, count, :minutes)
    and i128(totals.money) == sum_on_sheets(stops, planned, count, :money)
    and 1_000_000 * totals.packs == sum_on_sheets(stops, planned, count, :packs)
    and i128(totals.score) == sum_on_sheets(stops, planned, count, none)
}

// Adds up a row of the first `count` sheets, or else their scores, in each one's planned column.
spec fn sum_on_sheets(stops: [Stop], planned: [Method], count: Int, row: Criterion?) -> Int {
  if count <= 0 or count > stops.size or count > planned.size { return 0 }

  (stop, method) = (stops[count - 1], planned[count - 1])
  figure = match row {
    some(criterion) => stop.contest.measure(method, criterion, stop.sheet.bin.unit_value)
    none => stop.contest.score(method, stop.sheet.bin.unit_value)
  }

  sum_on_sheets(stops, planned, count - 1, row) + figure.units
}
