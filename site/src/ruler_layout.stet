// Where things go on the ruler. It's logarithmic, as a slide rule is, so that a cent and a hundred
// dollars both have room. A position runs from 0 at its left end to 100 at its right.
import ./bands { Band, find_bands }
import ./bin { Dollars, UnitValue, highest_value, lowest_value }
import ./scores { Contest }

const decades = 7

pub fn position(value: UnitValue) -> F64 { 100.0 * F64(value.units).log10() / F64(decades) }

// Rounds to two significant digits, since a pointer is no more precise than that.
fn value_at(percent: F64) -> UnitValue {
  exponent = percent * F64(decades) / 100.0
  step = F64(10).pow(max(exponent.floor() - 1.0, 0.0))
  units = ((F64(10).pow(exponent) / step).round() * step).round()
  Dollars.units(units.to_int_clamped(lowest_value.units, highest_value.units))
}

// The value to try for a pointer, which rounding mustn't carry out of the band that it's on. One
// that's within a pixel or so is let through, since a tie at a single value has no width.
pub fn value_under(percent: F64, stretches: [Stretch]) -> UnitValue {
  value = value_at(percent)
  if (position(value) - percent).abs() < 0.1 { return value }

  stretch = stretches.last_where(it => position(it.left) <= percent) else return lowest_value
  min(max(value, stretch.band.from), stretch.band.to)
}

pub data Tick { key value: UnitValue, is_numbered: Bool }

pub fn ticks() -> List<Tick> {
  var found = List<Tick>()
  for decade in 0..decades {
    for digit in 1..=9 {
      found.push(Tick { value: lowest_value * digit * 10.pow(decade), is_numbered: digit == 1 })
    }
  }

  found + [Tick { value: highest_value, is_numbered: true }]
}

// The arrow keys stop at each tick, and on both sides of each mark.
fn stops(bands: [Band]) -> List<UnitValue> {
  ticks().map(tick => tick.value) + bands.flat_map(band => [band.from, band.to])
}

pub fn stop_above(value: UnitValue, bands: [Band]) -> UnitValue {
  stops(bands).filter(stop => stop > value).min() else value
}

pub fn stop_below(value: UnitValue, bands: [Band]) -> UnitValue {
  stops(bands).filter(stop => stop < value).max() else value
}

// A band as it's drawn, between the positions of two values. Its mark, if any, is at its left.
pub data Stretch { band: Band, left: UnitValue, right: UnitValue, has_mark: Bool }

// A tie at a single value is a mark with no width, which the next band shares.
pub fn lay_out(bands: [Band]) -> List<Stretch> {
  claim result.size == bands.size and is_laid_out(result, bands)

  var stretches = List<Stretch>()
  for i, band in bands {
    shares_mark = i > 0 and bands[i - 1].is_tie_at_one_value() and not band.is_tie_at_one_value()
    left = if shares_mark { bands[i - 1].from } else { band.from }
    has_mark = band.is_tie_at_one_value() or (i > 0 and not shares_mark)
    if i > 0 { stretches[i - 1].right = left }
    stretches.push(Stretch { band, left, right: highest_value, has_mark })
  }

  stretches
}

spec fn is_laid_out(stretches: [Stretch], bands: [Band]) -> Bool {
  stretches.size <= bands.size and every i, stretch in stretches {
    is_tie = bands[i].is_tie_at_one_value()
    stretch.band == bands[i]
      and stretch.has_mark == (is_tie or (i > 0 and not bands[i - 1].is_tie_at_one_value()))
      and stretch.left
        == (if stretch.has_mark or i == 0 { bands[i].from } else { bands[i - 1].from })
      and stretch.right
        == (if i + 1 < stretches.size { stretches[i + 1].left } else { highest_value })
  }
}

// The stretches fill the ruler from end to end, and wherever two meet there's a mark.
pub proof fn every_change_is_marked(contest: Contest) {
  spec drawn = lay_out(find_bands(contest))

  claim drawn.first()?.left == lowest_value and drawn.last()?.right == highest_value
  claim every stretch in drawn { stretch.left <= stretch.right }
  claim every i in 1..drawn.size { drawn[i - 1].right == drawn[i].left }
  claim every i in 1..drawn.size {
    drawn[i].has_mark or (drawn[i - 1].has_mark and drawn[i - 1].left == drawn[i].left)
  }
}

// A value inside a stretch gets the winners that are named on it, and a value on a mark gets those
// on its flag.
pub proof fn a_value_gets_what_is_drawn(contest: Contest, value: UnitValue) {
  claim every stretch in lay_out(find_bands(contest)) {
    if stretch.left < value < stretch.right or (stretch.has_mark and value == stretch.left) {
      contest.winners(value) == stretch.band.winners
    }
  }
}
