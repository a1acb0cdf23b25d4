// Reads the numbers that people type, and writes those that the sheet shows.
import ./assumptions { Hundredths, Percent, Seconds }
import ./bin { Dollars, Quantity, UnitValue, WholePercent }
import ./board { Hours }
import ./estimates { Pieces, Tenths }
import ./rounding { Decimals }
import ./scores { Figure, Millionths }

// How a field reads and writes one kind of number. The hint says what it accepts.
pub data Format<T> { read: fn(Str) -> T?, write: fn(T) -> Text, hint: Text }

pub fn quantity() -> Format<Quantity> {
  Format {
    read: read_quantity,
    write: write_quantity,
    hint: "Enter a whole number from 1 to 10,000,000.",
  }
}

pub fn unit_value() -> Format<UnitValue> {
  Format {
    read: read_unit_value,
    write: write_unit_value,
    hint: "Enter $0.001 to $10,000, with up to 3 decimals.",
  }
}

pub fn whole_percent() -> Format<WholePercent> {
  Format {
    read: read_whole_percent,
    write: write_whole_percent,
    hint: "Enter a whole number from 0 to 100.",
  }
}

pub fn seconds() -> Format<Seconds> {
  Format {
    read: read_seconds,
    write: write_seconds,
    hint: "Enter 0 to 3,600, with up to 2 decimals.",
  }
}

pub fn percent() -> Format<Percent> {
  Format {
    read: read_percent,
    write: write_percent,
    hint: "Enter 0 to 100, with up to 2 decimals.",
  }
}

pub fn hours() -> Format<Hours?> {
  Format {
    read: read_hours,
    write: write_hours,
    hint: "Enter 0.01 to 200, with up to 2 decimals, or leave it blank.",
  }
}

fn read_quantity(text: Str) -> Quantity? { Quantity.of(try (try plain_digits(text)).to_int()) }

fn read_unit_value(text: Str) -> UnitValue? {
  digits = try plain_digits(text.trim().strip_prefix("$") else text)
  UnitValue.of(try Dollars.read(digits))
}

fn read_whole_percent(text: Str) -> WholePercent? {
  digits = try plain_digits(text.trim().strip_suffix("%") else text)
  WholePercent.of(try digits.to_int())
}

fn read_seconds(text: Str) -> Seconds? { Seconds.of(try Hundredths.read(try plain_digits(text))) }

fn read_percent(text: Str) -> Percent? {
  digits = try plain_digits(text.trim().strip_suffix("%") else text)
  Percent.of(try Hundredths.read(digits))
}

// A blank is a valid entry, which sets no limit.
fn read_hours(text: Str) -> (Hours?)? {
  if text.is_blank() { return some(none) }
  some(some(try Hours.of(try Hundredths.read(try plain_digits(text)))))
}

// Tidies "2,400", ".5" and "3." for reading. A comma that doesn't mark thousands is refused, since
// whoever types "0,04" doesn't mean 4.
fn plain_digits(text: Str) -> Text? {
  (whole, after_point) = text.trim().cut('.')
  (digits, fraction) = (whole.replace(",", ""), after_point else "")
  if whole.has(',') and (whole.starts_with("0") or digits.to_int()?.with_commas() != whole) {
    return none
  }

  if fraction.is_empty() {
    digits
  } else if digits.is_empty() {
    "0.{fraction}"
  } else {
    "{digits}.{fraction}"
  }
}

fn write_quantity(number: Quantity) -> Text { number.with_commas() }
fn write_unit_value(value: UnitValue) -> Text { exact(Figure.units(value.units * 1000)) }
fn write_whole_percent(number: WholePercent) -> Text { "{number}" }
fn write_seconds(number: Seconds) -> Text { short(number) }
fn write_percent(number: Percent) -> Text { short(number) }
fn write_hours(limit: Hours?) -> Text { short(limit else return "") }

pub fn short(number: Hundredths) -> Text { number.text().without_trailing_zeros().with_commas() }

pub fn minutes(number: Tenths) -> Text { number.text().with_commas() }

pub fn pieces(number: Pieces) -> Text {
  text = number.text().without_trailing_zeros().with_commas()
  if text.has('.') { text } else { "{text}.0" }
}

pub fn price(value: UnitValue) -> Text { "${write_unit_value(value)}" }

// Writes two decimals, and more if the figure has them.
pub fn exact(figure: Figure) -> Text {
  var text = figure.text()
  spare_zeros = [10, 100, 1000, 10_000].count(step => figure.units % step == 0)
  text.truncate(text.size - spare_zeros)
  text.with_commas()
}

pub fn to_decimals(amount: Millionths, decimals: Decimals) -> Text {
  (nearest, one) = (rounding.rounded(amount, decimals), Millionths(1_000_000))
  fraction = Int(nearest % one / rounding.last_place(decimals))
  "{nearest / one}.{fraction.zero_pad(decimals)}".with_commas()
}

pub fn two_decimals(amount: Millionths) -> Text { to_decimals(amount, 2) }
