// How fast the crew works, and how far out each kind of count tends to be.
import ./bin { Quantity }

pub type Hundredths = Decimal(2)
pub type Seconds = Hundredths where 0 <= it <= 3600
pub type Percent = Hundredths where 0 <= it <= 100

// The defaults are plausible guesses, and not measurements.
pub data Assumptions {
  seconds_per_piece: Seconds = 0.8,
  seconds_to_open_pack: Seconds = 30,
  hand_error: Percent = 0.2,
  seconds_to_set_up_scale: Seconds = 300,
  seconds_per_load: Seconds = 40,
  pieces_per_load: Quantity = 500,
  sample_size: Quantity = 25,
  weighing_error: Percent = 0.8,
  seconds_to_tally_pack: Seconds = 3,
  pack_error: Percent = 2,
}

// Takes back a return to the defaults. Whatever has been changed since then is newer, and stays.
pub fn Assumptions.undo_reset(edit self, before: Assumptions) {
  claim if old self == Assumptions {} { self == before }
  claim if before == Assumptions {} { self == old self }

  reset = Assumptions {}
  put_back(edit @seconds_per_piece, reset.seconds_per_piece, before.seconds_per_piece)
  put_back(edit @seconds_to_open_pack, reset.seconds_to_open_pack, before.seconds_to_open_pack)
  put_back(edit @hand_error, reset.hand_error, before.hand_error)
  put_back(
    edit @seconds_to_set_up_scale,
    reset.seconds_to_set_up_scale,
    before.seconds_to_set_up_scale,
  )
  put_back(edit @seconds_per_load, reset.seconds_per_load, before.seconds_per_load)
  put_back(edit @pieces_per_load, reset.pieces_per_load, before.pieces_per_load)
  put_back(edit @sample_size, reset.sample_size, before.sample_size)
  put_back(edit @weighing_error, reset.weighing_error, before.weighing_error)
  put_back(edit @seconds_to_tally_pack, reset.seconds_to_tally_pack, before.seconds_to_tally_pack)
  put_back(edit @pack_error, reset.pack_error, before.pack_error)
}

pub fn put_back<T: Equal + Copy + Owned>(edit number: T, reset: T, before: T) {
  if number == reset { number = before }
}
