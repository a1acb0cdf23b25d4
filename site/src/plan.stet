// All that the crew list shows: a job for each bin, and what they add up to.
import ./board { Board }
import ./estimates { Tenths }
import ./jobs { Job, job_for }
import ./methods { Method }
import ./planning { Stop, choose, stops_on }

// Money and scores are in millionths, as a Figure is. Ten of the dearest bins would overflow one.
pub data Totals { minutes: Tenths = 0, money: i128 = 0, packs: Int = 0, score: i128 = 0 }

// The jobs are in walking order.
pub data Plan { jobs: List<Job>, totals: Totals }

pub fn Plan.new(board: Board) -> Plan {
  stops = stops_on(board)
  planned = choose(stops, none)
  Plan {
    jobs: List.filled_by(stops.size, at => job_for(at, stops[at], planned[at], board.assumptions)),
    totals: add_up(stops, planned),
  }
}

fn add_up(stops: [Stop], planned: [Method]) -> Totals {
  var totals = Totals {}
  for at, stop in stops {
    estimate = stop.contest.estimates.get(planned[at])
    totals.minutes += estimate.minutes
    totals.money += stop.contest.measure(planned[at], :money, stop.sheet.bin.unit_value).units
    totals.packs += estimate.packs_opened
    totals.score += stop.score(planned[at])
  }

  totals
}
