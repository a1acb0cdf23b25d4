// What a method's work costs. This is the only rounding that decides a winner, and it's before the
// unit value or a weight comes in. Any later, the winner could flicker around a ruler mark.
import ./assumptions { Assumptions }
import ./bin { Bin }
import ./methods { Method, Work, just_covers }

pub type Tenths = Decimal(1)

// The unit value multiplies any rounding of pieces, so they get all the places that fit in a score.
pub type Pieces = Decimal(3)

// No bin reaches these limits. They show that a score can't overflow.
pub data Estimate {
  minutes: Tenths where 0 <= it <= 10_000_000_000,
  pieces_at_risk: Pieces where 0 <= it <= 50_000_000,
  packs_opened: Int where 0 <= it <= 10_000_000,
}

pub data Estimates { count: Estimate, weigh: Estimate, trust: Estimate }

pub fn Estimates.new(bin: Bin, assumptions: Assumptions) -> Estimates {
  claim every method: Method {
    is_cost_of(result.get(method), method.work(bin, assumptions), assumptions)
  }

  claim never panics

  Estimates {
    count: estimate(Method.count.work(bin, assumptions), assumptions),
    weigh: estimate(Method.weigh.work(bin, assumptions), assumptions),
    trust: estimate(Method.trust.work(bin, assumptions), assumptions),
  }
}

pub fn Estimates.get(self, method: Method) -> Estimate {
  match method {
    :count => @count
    :weigh => @weigh
    :trust => @trust
  }
}

// Both figures round up, so that a small job or a small risk never shows as none.
fn estimate(work: Work, assumptions: Assumptions) -> Estimate {
  seconds = assumptions.seconds_per_piece * work.pieces_counted
    + assumptions.seconds_to_open_pack * work.packs_opened
    + assumptions.seconds_to_tally_pack * work.packs_tallied
    + assumptions.seconds_to_set_up_scale * work.scale_setups
    + assumptions.seconds_per_load * work.scale_loads
  percent_of_a_piece = assumptions.hand_error * work.pieces_counted
    + assumptions.weighing_error * work.pieces_weighed
    + assumptions.pack_error * work.pieces_trusted

  // The sums are in hundredths. A tenth of a minute is 6 seconds, and a thousandth of a piece is
  // 0.1 percent.
  Estimate {
    minutes: Tenths.units(seconds.units.ceil_div(6 * 100)),
    pieces_at_risk: Pieces.units(percent_of_a_piece.units.ceil_div(10)),
    packs_opened: work.packs_opened,
  }
}

// Each figure is the exact sum, rounded up to a tenth of a minute or a thousandth of a piece.
spec fn is_cost_of(cost: Estimate, work: Work, rates: Assumptions) -> Bool {
  just_covers(cost.minutes.units, 600, exact_time(work, rates))
    and just_covers(cost.pieces_at_risk.units, 10, exact_error(work, rates))
    and cost.packs_opened == work.packs_opened
}

// This is in hundredths of a second.
pub spec fn exact_time(work: Work, rates: Assumptions) -> Int {
  work.pieces_counted * rates.seconds_per_piece.units
    + work.packs_opened * rates.seconds_to_open_pack.units
    + work.packs_tallied * rates.seconds_to_tally_pack.units
    + work.scale_setups * rates.seconds_to_set_up_scale.units
    + work.scale_loads * rates.seconds_per_load.units
}

// This is in hundredths of a percent of a piece.
pub spec fn exact_error(work: Work, rates: Assumptions) -> Int {
  work.pieces_counted * rates.hand_error.units
    + work.pieces_weighed * rates.weighing_error.units
    + work.pieces_trusted * rates.pack_error.units
}

// A count that can go wrong is never shown as safe, nor as risking more than the bin holds.
pub proof fn risk_is_plausible(bin: Bin, rates: Assumptions, method: Method) {
  spec at_risk = Estimates(bin, rates).get(method).pieces_at_risk

  claim if rates.hand_error > 0 and rates.weighing_error > 0 and rates.pack_error > 0 {
    at_risk > 0
  }

  claim at_risk.units <= 1000 * bin.quantity
}
