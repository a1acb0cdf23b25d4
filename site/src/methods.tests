import ./samples { washers }

const usual = Assumptions {}

// Nine tenths of 2,400 is 2,160, which fills 21 packs and leaves 300 loose.
test "each method's work on the washers" {
  expect Method.count.work(washers, usual) == Work { pieces_counted: 2400, packs_opened: 21 }
  expect Method.trust.work(washers, usual)
    == Work { pieces_counted: 300, pieces_trusted: 2100, packs_tallied: 21 }
  expect Method.weigh.work(washers, usual) == Work {
    pieces_counted: 25,
    pieces_weighed: 2375,
    packs_opened: 1,
    scale_setups: 1,
    scale_loads: 5,
  }
}

test "weighing opens enough small packs to make up its sample" {
  bin = Bin { ..washers, pack_size: 10, sealed_percent: 100 }
  expect Method.weigh.work(bin, usual).packs_opened == 3
}

// After the sample there are 2,975 pieces to weigh, and the scale takes 500.
test "packs that are too big for the scale are opened, and weighed loose" {
  bin = Bin { ..washers, quantity: 3000, pack_size: 1000, sealed_percent: 100 }
  work = Method.weigh.work(bin, usual)
  expect work.scale_loads == 6 and work.packs_opened == 3
}

test "a bin that's smaller than the sample has nothing left to weigh" {
  work = Method.weigh.work(Bin { ..washers, quantity: 10 }, usual)
  expect work == Work { pieces_counted: 10, scale_setups: 1 }
}

test "with less than a pack in the bin, trusting packs is counting every piece" {
  bin = Bin { ..washers, quantity: 99, sealed_percent: 100 }
  expect Method.trust.work(bin, usual) == Method.count.work(bin, usual)
}

// Acts a method out, a pack or a piece at a time. It shares no arithmetic with the real code.
fn act_out(method: Method, bin: Bin, rates: Assumptions) -> Work {
  var loose: Int = bin.quantity, packs = 0
  while (packs + 1) * bin.pack_size * 100 <= bin.quantity * bin.sealed_percent {
    packs += 1
    loose -= bin.pack_size
  }

  var work = Work { pieces_counted: 0 }
  while packs > 0 and method != :trust {
    has_sample = work.packs_opened > 0 and loose >= rates.sample_size
    if method == :weigh and has_sample and bin.pack_size <= rates.pieces_per_load { break }
    packs -= 1
    loose += bin.pack_size
    work.packs_opened += 1
  }

  while loose > 0 and (method != :weigh or work.pieces_counted < rates.sample_size) {
    loose -= 1
    work.pieces_counted += 1
  }

  if method != :weigh {
    return Work { ..work, packs_tallied: packs, pieces_trusted: packs * bin.pack_size }
  }

  work.scale_setups = 1
  for (things, pieces_in_each) in [(loose, 1), (packs, bin.pack_size)] {
    var room = 0
    for _ in 0..things {
      if room < pieces_in_each {
        work.scale_loads += 1
        room = rates.pieces_per_load
      }

      room -= pieces_in_each
      work.pieces_weighed += pieces_in_each
    }
  }

  work
}

test "every small bin takes the work that acting it out does" {
  rates = Assumptions { pieces_per_load: each(1, 4, 7, 100), sample_size: each(1, 6, 25) }
  sealed_percent = each(0, 33, 50, 99, 100)
  for quantity in 1..=40 {
    for pack_size in 1..=12 {
      bin = Bin { ..washers, quantity, pack_size, sealed_percent }
      for method in Method.all {
        expect method.work(bin, rates) == act_out(method, bin, rates)
      }
    }
  }
}
