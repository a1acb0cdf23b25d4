// The three ways to count a bin, and the work that each one takes.
import ./assumptions { Assumptions }
import ./bin { Bin, Quantity }

pub table Method | title: Str               | short_title: Str {
  count          | "Count every piece"      | "Count all"
  weigh          | "Weigh against a sample" | "Weigh"
  trust          | "Trust sealed packs"     | "Trust packs"
}

pub data Work {
  pieces_counted: Size,
  pieces_weighed: Size = 0,
  pieces_trusted: Size = 0,
  packs_opened: Size = 0,
  packs_tallied: Size = 0,
  scale_setups: Size = 0,
  scale_loads: Size = 0,
}

pub fn Method.work(self, bin: Bin, assumptions: Assumptions) -> Work {
  // No piece is left out or counted twice.
  claim result.pieces_counted + result.pieces_weighed + result.pieces_trusted == bin.quantity

  // Nobody is sent to open a pack that isn't there, or to count pieces inside a sealed one.
  claim result.packs_opened <= bin.sealed_packs()
  claim result.pieces_counted <= bin.loose_pieces() + result.packs_opened * bin.pack_size
  claim if self == :trust { result.packs_opened == 0 }

  // Each method does its own kind of work, and no other.
  claim result.pieces_counted == match self {
    :count => bin.quantity
    :weigh => min(assumptions.sample_size, bin.quantity)
    :trust => bin.loose_pieces()
  }

  claim result.packs_tallied == if self == :trust { bin.sealed_packs() } else { 0 }
  claim result.pieces_trusted == result.packs_tallied * bin.pack_size
  claim result.scale_setups == if self == :weigh { 1 } else { 0 }
  claim if self == :weigh { opens_fewest_packs(result, bin, assumptions.pieces_per_load) }
  claim if self == :weigh { takes_fewest_loads(result, bin, assumptions.pieces_per_load) }

  // No load is empty, and none is more than the scale takes.
  claim result.scale_loads <= result.pieces_weighed
  claim result.pieces_weighed <= result.scale_loads * assumptions.pieces_per_load
  claim if self == :weigh and result.packs_opened < bin.sealed_packs() {
    bin.pack_size <= assumptions.pieces_per_load
  }

  match self {
    :count => Work { pieces_counted: bin.quantity, packs_opened: bin.sealed_packs() }
    :weigh => weighing_work(bin, assumptions)
    :trust => Work {
      pieces_counted: bin.loose_pieces(),
      pieces_trusted: bin.quantity - bin.loose_pieces(),
      packs_tallied: bin.sealed_packs(),
    }
  }
}

// Packs are weighed sealed. One is opened to find what its wrapping weighs, and more only if
// they're needed to make up the sample. Packs that are too big for the scale are all opened.
fn weighing_work(bin: Bin, assumptions: Assumptions) -> Work {
  claim takes_fewest_loads(result, bin, assumptions.pieces_per_load)

  sample = min(assumptions.sample_size, bin.quantity)
  shortfall = max(sample - bin.loose_pieces(), 0)
  opened = if bin.pack_size > assumptions.pieces_per_load {
    bin.sealed_packs()
  } else {
    min(max(shortfall.ceil_div(bin.pack_size), 1), bin.sealed_packs())
  }

  loose_to_weigh = bin.loose_pieces() + opened * bin.pack_size - sample
  loose_loads = loose_to_weigh.ceil_div(assumptions.pieces_per_load)
  packs_per_load = max(assumptions.pieces_per_load / bin.pack_size, 1)
  pack_loads = (bin.sealed_packs() - opened).ceil_div(packs_per_load)

  // These are the two counts that `takes_fewest_loads` asks for.
  prove just_covers(loose_loads, assumptions.pieces_per_load, loose_to_weigh)
    and just_covers(pack_loads, packs_per_load, bin.sealed_packs() - opened)

  Work {
    pieces_counted: sample,
    pieces_weighed: bin.quantity - sample,
    packs_opened: opened,
    scale_setups: 1,
    scale_loads: loose_loads + pack_loads,
  }
}

// One is opened if there's one to open. Any more are opened only if the sample would fall short,
// or they don't fit on the scale.
spec fn opens_fewest_packs(work: Work, bin: Bin, pieces_per_load: Quantity) -> Bool {
  if bin.pack_size > pieces_per_load { return work.packs_opened == bin.sealed_packs() }
  if work.packs_opened <= 1 { return work.packs_opened == min(bin.sealed_packs(), 1) }
  bin.loose_pieces() + (work.packs_opened - 1) * bin.pack_size < work.pieces_counted
}

// Loose pieces and sealed packs go on the scale separately, and a pack is never split.
spec fn takes_fewest_loads(work: Work, bin: Bin, pieces_per_load: Quantity) -> Bool {
  packs = bin.sealed_packs() - work.packs_opened
  loose = work.pieces_weighed - packs * bin.pack_size
  packs_at_once = if bin.pack_size > pieces_per_load { 1 } else { pieces_per_load / bin.pack_size }
  any pack_loads in 0..=work.scale_loads {
    just_covers(pack_loads, packs_at_once, packs)
      and just_covers(work.scale_loads - pack_loads, pieces_per_load, loose)
  }
}

// This is rounding up: `count` lots of `size` make up the amount, and one fewer wouldn't.
pub spec fn just_covers(count: Int, size: Int, amount: Int) -> Bool {
  (count - 1) * size < amount <= count * size
}
