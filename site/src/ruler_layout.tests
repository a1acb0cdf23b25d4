import ./scores { Winners }

const bands_with_tie: List<Band> = [
  Band { from: 0.001, to: 0.999, winners: Winners { trust: true } },
  Band { from: 1, to: 1, winners: Winners { weigh: true, trust: true } },
  Band { from: 1.001, to: 99.999, winners: Winners { weigh: true } },
  Band { from: 100, to: 10_000, winners: Winners { count: true } },
]

test "the ruler runs from the lowest value to the highest" {
  expect value_at(0.0) == lowest_value and value_at(100.0) == highest_value
  expect value_at(50.0) == 3.2  // This is the square root of 0.001 × 10,000.
}

test "pointing at a tick gives its value" {
  for tick in ticks() { expect value_at(position(tick.value)) == tick.value }
}

test "the keys stop at ticks and beside marks, and go no further than the ends" {
  expect stop_above(0.045, bands_with_tie) == 0.05
  expect stop_above(0.9, bands_with_tie) == 0.999
  expect stop_below(2, bands_with_tie) == 1.001
  expect stop_above(highest_value, bands_with_tie) == highest_value
  expect stop_below(lowest_value, bands_with_tie) == lowest_value
}

test "a tie at one value is drawn as one mark" {
  drawn = lay_out(bands_with_tie)
    .map(it => (position(it.left).round(), position(it.right).round(), it.has_mark))
  expect drawn == [(0.0, 43.0, false), (43.0, 43.0, true), (43.0, 71.0, false), (71.0, 100.0, true)]
}
