// How fast the crew works, and how far out each kind of count tends to be.
import ./bin { Quantity }
import ./later_edits { put_back }

pub type Hundredths = Decimal(2)
pub type Seconds = Hundredths where 0 <= it <= 3600
pub type Percent = Hundredths where 0 <= it <= 100

// The defaults are plausible guesses, and not measurements.
pub data Assumptions {
  seconds_per_piece: Seconds = 0.8,
  seconds_to_open_pack: Seconds = 30,
  hand_error: Percent = 0.2,
  seconds_to_set_up_scale: Seconds = 300,
  seconds_per_load: Seconds = 40,
  pieces_per_load: Quantity = 500,
  sample_size: Quantity = 25,
  weighing_error: Percent = 0.8,
  seconds_to_tally_pack: Seconds = 3,
  pack_error: Percent = 2,
}

// Takes back a return to the defaults. Whatever has been changed since then is newer, and stays.
pub fn Assumptions.undo_reset(edit self, before: Assumptions) {
  claim if old self == Assumptions {} { self == before }
  claim if before == Assumptions {} { self == old self }

  defaults = Assumptions {}
  put_back(edit @seconds_per_piece, defaults.seconds_per_piece, before.seconds_per_piece)
  put_back(edit @seconds_to_open_pack, defaults.seconds_to_open_pack, before.seconds_to_open_pack)
  put_back(edit @hand_error, defaults.hand_error, before.hand_error)
  put_back(
    edit @seconds_to_set_up_scale,
    defaults.seconds_to_set_up_scale,
    before.seconds_to_set_up_scale,
  )
  put_back(edit @seconds_per_load, defaults.seconds_per_load, before.seconds_per_load)
  put_back(edit @pieces_per_load, defaults.pieces_per_load, before.pieces_per_load)
  put_back(edit @sample_size, defaults.sample_size, before.sample_size)
  put_back(edit @weighing_error, defaults.weighing_error, before.weighing_error)
  put_back(
    edit @seconds_to_tally_pack,
    defaults.seconds_to_tally_pack,
    before.seconds_to_tally_pack,
  )
  put_back(edit @pack_error, defaults.pack_error, before.pack_error)
}
