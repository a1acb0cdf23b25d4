import ./samples { washers }

const usual = Assumptions {}

// Nine tenths of 2,400 is 2,160, which fills 21 packs and leaves 300 loose.
test "each method's work on the washers" {
  expect Method.count.work(washers, usual) == Work { pieces_counted: 2400, packs_opened: 21 }
  expect Method.trust.work(washers, usual)
    == Work { pieces_counted: 300, pieces_trusted: 2100, packs_tallied: 21 }
  expect Method.weigh.work(washers, usual) == Work {
    pieces_counted: 25,
    pieces_weighed: 2375,
    packs_opened: 1,
    scale_setups: 1,
    scale_loads: 5,
  }
}

test "weighing opens enough small packs to make up its sample" {
  bin = Bin { ..washers, pack_size: 10, sealed_percent: 100 }
  expect Method.weigh.work(bin, usual).packs_opened == 3
}

test "a pack that's larger than a load is weighed by itself" {
  bin = Bin { ..washers, quantity: 3000, pack_size: 1000, sealed_percent: 100 }
  expect Method.weigh.work(bin, usual).scale_loads == 4
}

test "a bin that's smaller than the sample has nothing left to weigh" {
  work = Method.weigh.work(Bin { ..washers, quantity: 10 }, usual)
  expect work == Work { pieces_counted: 10, scale_setups: 1 }
}

test "with less than a pack in the bin, trusting packs is counting every piece" {
  bin = Bin { ..washers, quantity: 99, sealed_percent: 100 }
  expect Method.trust.work(bin, usual) == Method.count.work(bin, usual)
}
