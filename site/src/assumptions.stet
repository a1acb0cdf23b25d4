// How fast the crew works, and how far out each kind of count tends to be.
import ./bin { Quantity }

pub type Hundredths = Decimal(2)
pub type Seconds = Hundredths where 0 <= it <= 3600
pub type Percent = Hundredths where 0 <= it <= 100

// The defaults are plausible guesses, and not measurements.
pub data Assumptions {
  seconds_per_piece: Seconds = 0.8,
  seconds_to_open_pack: Seconds = 30,
  hand_error: Percent = 0.2,
  seconds_to_set_up_scale: Seconds = 300,
  seconds_per_load: Seconds = 40,
  pieces_per_load: Quantity = 500,
  sample_size: Quantity = 25,
  weighing_error: Percent = 0.8,
  seconds_to_tally_pack: Seconds = 3,
  pack_error: Percent = 2,
}
