// Where things go on the ruler. It's logarithmic, as a slide rule is, so that a cent and a hundred
// dollars both have room. A position runs from 0 at its left end to 100 at its right.
import ./bands { Band }
import ./bin { Dollars, UnitValue, highest_value, lowest_value }

const decades = 7

pub fn position(value: UnitValue) -> F64 { 100.0 * F64(value.units).log10() / F64(decades) }

// Rounds to two significant digits, since a pointer is no more precise than that.
pub fn value_at(percent: F64) -> UnitValue {
  exponent = percent * F64(decades) / 100.0
  step = F64(10).pow(max(exponent.floor() - 1.0, 0.0))
  units = ((F64(10).pow(exponent) / step).round() * step).round()
  Dollars.units(units.to_int_clamped(lowest_value.units, highest_value.units))
}

pub data Tick { key value: UnitValue, is_numbered: Bool }

pub fn ticks() -> List<Tick> {
  var found = List<Tick>()
  for decade in 0..decades {
    for digit in 1..=9 {
      found.push(Tick { value: lowest_value * digit * 10.pow(decade), is_numbered: digit == 1 })
    }
  }

  found + [Tick { value: highest_value, is_numbered: true }]
}

// The arrow keys stop at each tick, and on both sides of each mark.
fn stops(bands: [Band]) -> List<UnitValue> {
  ticks().map(tick => tick.value) + bands.flat_map(band => [band.from, band.to])
}

pub fn stop_above(value: UnitValue, bands: [Band]) -> UnitValue {
  stops(bands).filter(stop => stop > value).min() else value
}

pub fn stop_below(value: UnitValue, bands: [Band]) -> UnitValue {
  stops(bands).filter(stop => stop < value).max() else value
}

// A band as it's drawn. Its mark, if it has one, is at its left.
pub data Stretch { band: Band, left: F64, right: F64, has_mark: Bool }

// A tie at a single value is a mark with no width, which the next band shares.
pub fn lay_out(bands: [Band]) -> List<Stretch> {
  var stretches = List<Stretch>()
  for i, band in bands {
    shares_mark = i > 0 and bands[i - 1].is_tie_at_one_value() and not band.is_tie_at_one_value()
    left = position(if shares_mark { bands[i - 1].from } else { band.from })
    has_mark = band.is_tie_at_one_value() or (i > 0 and not shares_mark)
    if i > 0 { stretches[i - 1].right = left }
    stretches.push(Stretch { band, left, right: 100.0, has_mark })
  }

  stretches
}
