import ./assumptions { Assumptions }
import ./bin { Bin }
import ./samples { washers }

fn contest_for(bin: Bin, weights: Weights) -> Contest {
  Contest { estimates: Estimates(bin, Assumptions {}), weights }
}

test "the washers' scores, worked out by hand" {
  contest = contest_for(washers, Weights {})
  expect contest.score(:count, 0.04) == 212.96  // 42.5 × 4 + 0.192 × 5 + 21 × 2
  expect contest.score(:weigh, 0.04) == 42.61   // 9.2 × 4 + 0.762 × 5 + 1 × 2
  expect contest.score(:trust, 0.04) == 28.92   // 5.1 × 4 + 1.704 × 5
}

test "slower methods win as the value rises" {
  contest = contest_for(washers, Weights {})
  expect contest.winners(0.04) == Winners { trust: true }
  expect contest.winners(1) == Winners { weigh: true }
  expect contest.winners(5) == Winners { count: true }
  expect not contest.winners(5).is_tie()
}

test "with no weights, all three tie" (bin: Bin) {
  contest = contest_for(bin, Weights { minutes: 0, money: 0, packs: 0 })
  expect contest.winners(bin.unit_value).methods() == [:count, :weigh, :trust]
}

test "with nothing sealed, counting and trusting tie" {
  winners = contest_for(Bin { ..washers, sealed_percent: 0 }, Weights {}).winners(5)
  expect winners == Winners { count: true, trust: true } and winners.is_tie()
}

// Trusting risks 2% of 5 pieces, or $50, and counting risks 0.2%, or $5, for half a minute's work.
test "a few dear parts are counted, and don't tie with a count that's ten times as risky" {
  bin = Bin { ..washers, quantity: 5, pack_size: 5, sealed_percent: 100 }
  weights = each(Weights {}, Weights { minutes: 0, packs: 0 })
  winners = contest_for(bin, weights).winners(500)
  expect winners.count and not winners.trust
}
