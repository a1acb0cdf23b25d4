// The three ways to count a bin, and the work that each one takes.
import ./assumptions { Assumptions }
import ./bin { Bin }

pub table Method | title: Str               | short_title: Str {
  count          | "Count every piece"      | "Count all"
  weigh          | "Weigh against a sample" | "Weigh"
  trust          | "Trust sealed packs"     | "Trust packs"
}

pub data Work {
  pieces_counted: Size,
  pieces_weighed: Size = 0,
  pieces_trusted: Size = 0,
  packs_opened: Size = 0,
  packs_tallied: Size = 0,
  scale_setups: Size = 0,
  scale_loads: Size = 0,
}

pub fn Method.work(self, bin: Bin, assumptions: Assumptions) -> Work {
  // No piece is left out or counted twice.
  claim result.pieces_counted + result.pieces_weighed + result.pieces_trusted == bin.quantity

  // Nobody is sent to open a pack that isn't there, or to count pieces inside a sealed one.
  claim result.packs_opened <= bin.sealed_packs()
  claim result.pieces_counted <= bin.loose_pieces() + result.packs_opened * bin.pack_size
  claim if self == :trust { result.packs_opened == 0 }

  match self {
    :count => Work { pieces_counted: bin.quantity, packs_opened: bin.sealed_packs() }
    :weigh => weighing_work(bin, assumptions)
    :trust => Work {
      pieces_counted: bin.loose_pieces(),
      pieces_trusted: bin.quantity - bin.loose_pieces(),
      packs_tallied: bin.sealed_packs(),
    }
  }
}

// Packs are weighed sealed. One is opened to find what its wrapping weighs, and more only if
// they're needed to make up the sample.
fn weighing_work(bin: Bin, assumptions: Assumptions) -> Work {
  sample = min(assumptions.sample_size, bin.quantity)
  shortfall = max(sample - bin.loose_pieces(), 0)
  opened = min(max(shortfall.ceil_div(bin.pack_size), 1), bin.sealed_packs())

  loose_to_weigh = bin.loose_pieces() + opened * bin.pack_size - sample
  loose_loads = loose_to_weigh.ceil_div(assumptions.pieces_per_load)
  packs_per_load = max(assumptions.pieces_per_load / bin.pack_size, 1)
  pack_loads = (bin.sealed_packs() - opened).ceil_div(packs_per_load)

  Work {
    pieces_counted: sample,
    pieces_weighed: bin.quantity - sample,
    packs_opened: opened,
    scale_setups: 1,
    scale_loads: loose_loads + pack_loads,
  }
}
