import ./assumptions { Assumptions }
import ./bin { Bin }
import ./estimates { Estimate, Estimates }
import ./samples { washers }
import ./scores { Weights }

// Trusting scores 20.4 + 213v, weighing 38.8 + 95.25v and counting 212 + 24v. They cross at
// 18.4 / 117.75 = 0.1563 and at 173.2 / 71.25 = 2.4309.
test "the washers' bands, worked out by hand" {
  contest = Contest { estimates: Estimates(washers, Assumptions {}), weights: Weights {} }
  expect find_bands(contest) == [
    Band { from: 0.001, to: 0.156, winners: Winners { trust: true } },
    Band { from: 0.157, to: 2.43, winners: Winners { weigh: true } },
    Band { from: 2.431, to: 10_000, winners: Winners { count: true } },
  ]
}

test "three scores that cross at one value tie there, and only there" {
  estimates = Estimates {
    count: Estimate { minutes: 30, pieces_at_risk: 0, packs_opened: 0 },
    weigh: Estimate { minutes: 20, pieces_at_risk: 5, packs_opened: 0 },
    trust: Estimate { minutes: 10, pieces_at_risk: 10, packs_opened: 0 },
  }

  expect find_bands(Contest { estimates, weights: Weights { minutes: 1, money: 1 } }) == [
    Band { from: 0.001, to: 1.999, winners: Winners { trust: true } },
    Band { from: 2, to: 2, winners: Winners { count: true, weigh: true, trust: true } },
    Band { from: 2.001, to: 10_000, winners: Winners { count: true } },
  ]
}

test "there's no mark when money has no weight" (estimates: Estimates, weights: Weights) {
  expect find_bands(Contest { estimates, weights: Weights { ..weights, money: 0 } }).size == 1
}

test "a bin repriced to either end of a band has that band's winners" (
  bin: Bin,
  assumptions: Assumptions,
  weights: Weights,
) {
  for band in find_bands(Contest { estimates: Estimates(bin, assumptions), weights }) {
    for unit_value in [band.from, band.to] {
      repriced = Contest { estimates: Estimates(Bin { ..bin, unit_value }, assumptions), weights }
      expect repriced.winners(unit_value) == band.winners
    }
  }
}
