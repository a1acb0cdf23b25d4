// All that the crew list shows: a job for each bin, and what they add up to.
import ./board { Board }
import ./estimates { Tenths }
import ./jobs { Job, job_for }
import ./methods { Method }
import ./planning { Stop, choose, stops_on, time_in }

// Money and scores are in millionths, as a Figure is. Ten of the dearest bins would overflow one.
pub data Totals { minutes: Tenths = 0, money: i128 = 0, packs: Int = 0, score: i128 = 0 }

// What a limit on the hours has done. The spare minutes are below zero if nothing fits.
pub data Fit { spare: Tenths, rows_changed: Int, extra_money: i128 }

// The jobs are in walking order.
pub data Plan { jobs: List<Job>, totals: Totals, fit: Fit? }

pub fn Plan.new(board: Board) -> Plan {
  stops = stops_on(board)
  planned = choose(stops, board.hours)
  rows = List.filled_by(stops.size, at => job_for(at, stops[at], planned[at], board.assumptions))
  totals = add_up(stops, planned)
  hours = board.hours else return Plan { jobs: rows, totals, fit: none }

  fit = Fit {
    spare: Tenths.units(time_in(hours)) - totals.minutes,
    rows_changed: rows.count(job => job.differs_from_stamp),
    extra_money: totals.money - add_up(stops, choose(stops, none)).money,
  }

  Plan { jobs: rows, totals, fit }
}

fn add_up(stops: [Stop], planned: [Method]) -> Totals {
  var totals = Totals {}
  for at, stop in stops {
    estimate = stop.contest.estimates.get(planned[at])
    totals.minutes += estimate.minutes
    totals.money += stop.contest.measure(planned[at], :money, stop.sheet.bin.unit_value).units
    totals.packs += estimate.packs_opened
    totals.score += stop.score(planned[at])
  }

  totals
}
