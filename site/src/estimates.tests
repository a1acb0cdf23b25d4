import ./samples { washers }

test "the washers' estimates, worked out by hand" {
  found = Estimates(washers, Assumptions {})

  // 2,400 × 0.8 s + 21 × 30 s is 2,550 s, and 0.2% of 2,400 is 4.8.
  expect found.count == Estimate { minutes: 42.5, pieces_at_risk: 4.8, packs_opened: 21 }

  // 25 × 0.8 s + 30 s + 300 s + 5 × 40 s is 550 s, and 0.2% of 25 + 0.8% of 2,375 is 19.05.
  expect found.weigh == Estimate { minutes: 9.2, pieces_at_risk: 19.05, packs_opened: 1 }

  // 300 × 0.8 s + 21 × 3 s is 303 s, and 0.2% of 300 + 2% of 2,100 is 42.6.
  expect found.trust == Estimate { minutes: 5.1, pieces_at_risk: 42.6, packs_opened: 0 }
}

test "a single piece takes some time and carries some risk" {
  found = Estimates(Bin { ..washers, quantity: 1 }, Assumptions {})
  expect found.count == Estimate { minutes: 0.1, pieces_at_risk: 0.002, packs_opened: 0 }
}

test "no more pieces are at risk than the bin holds" (bin: Bin, assumptions: Assumptions) {
  for method in Method.all {
    expect Estimates(bin, assumptions).get(method).pieces_at_risk <= Pieces(bin.quantity)
  }
}

test "a figure is rounded up once it's past its last place, and not before" {
  rates = Assumptions { seconds_per_piece: 0.01, hand_error: 0.01 }
  exact = Estimates(Bin { ..washers, quantity: 3000, sealed_percent: 0 }, rates)
  just_past = Estimates(Bin { ..washers, quantity: 3001, sealed_percent: 0 }, rates)
  expect exact.count == Estimate { minutes: 0.5, pieces_at_risk: 0.3, packs_opened: 0 }
  expect just_past.count == Estimate { minutes: 0.6, pieces_at_risk: 0.301, packs_opened: 0 }
}
