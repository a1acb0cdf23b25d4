// Writes out the sums behind an estimate, so that they can be checked on paper.
import ./assumptions { Assumptions, Hundredths }
import ./methods { Work }
import ./numbers

pub fn time(work: Work, assumptions: Assumptions) -> Text {
  written_sum(" s", [
    Term { count: work.pieces_counted, rate: assumptions.seconds_per_piece },
    Term { count: work.packs_opened, rate: assumptions.seconds_to_open_pack },
    Term { count: work.packs_tallied, rate: assumptions.seconds_to_tally_pack },
    Term { count: work.scale_setups, rate: assumptions.seconds_to_set_up_scale },
    Term { count: work.scale_loads, rate: assumptions.seconds_per_load },
  ])
}

pub fn error(work: Work, assumptions: Assumptions) -> Text {
  written_sum("%", [
    Term { count: work.pieces_counted, rate: assumptions.hand_error },
    Term { count: work.pieces_weighed, rate: assumptions.weighing_error },
    Term { count: work.pieces_trusted, rate: assumptions.pack_error },
  ])
}

type Term { count: Int, rate: Hundredths }

fn written_sum(unit: Str, terms: [Term]) -> Text {
  terms
    .filter(term => term.count > 0)
    .map(term => "{term.count.with_commas()} × {numbers.short(term.rate)}{unit}")
    .join(" + ")
}
