import ./helpers { to_hundredth, to_places }

test "numbers are read as people write them" {
  expect read_quantity(" 2,400 ") == 2400
  expect read_unit_value("$1,250.5") == 1250.5
  expect read_unit_value(".004") == 0.004
  expect read_unit_value("3.") == 3
  expect read_whole_percent("90 %") == 90
  expect read_percent("0.25%") == 0.25
  expect read_seconds("0") == 0
}

test "a unit value is refused sooner than guessed at" {
  text =
    each("", ".", "$", "abc", "0", "-1", "0.0004", "10000.001", "0,04", "0,040", "1,5", "1.2.3")
  expect read_unit_value(text) is none
}

test "other numbers have to be in range too" {
  expect read_quantity(each("0", "2.5", "10,000,001", "99999999999999999999999")) is none
  expect read_whole_percent("101") is none and read_percent("100.01") is none
  expect read_seconds("3601") is none
}

test "a field reads back what it wrote" (
  count: Quantity,
  value: UnitValue,
  time: Seconds,
  share: Percent,
) {
  expect read_quantity(write_quantity(count)) == count
  expect read_unit_value(price(value)) == value
  expect read_seconds(write_seconds(time)) == time
  expect read_percent(write_percent(share)) == share
}

test "an exact figure is never rounded as it's written" (figure: Figure) {
  expect Figure.read(exact(figure).replace(",", "")) == figure
}

expect [minutes(0), minutes(9.2), minutes(8005.4)] == ["0.0", "9.2", "8,005.4"]

expect [price(0.04), price(0.157), price(10_000)] == ["$0.04", "$0.157", "$10,000.00"]

expect [exact(0), exact(1200.5), exact(2.0809), exact(2.08093), exact(2.080936)]
  == ["0.00", "1,200.50", "2.0809", "2.08093", "2.080936"]

test "a half goes up, and may carry" {
  expect [0, 4999, 5000, 25_000, 1_005_000, 999_994_999, 999_995_000].map(
    it => two_decimals(Millionths(it))
  ) == ["0.00", "0.00", "0.01", "0.03", "1.01", "999.99", "1,000.00"]
}

test "any figure is written as its nearest hundredth" (millionths: Size) {
  expect two_decimals(Millionths(millionths)) == exact(to_hundredth(Figure.units(millionths)))
}

test "any figure is written to any number of decimals" (millionths: Size, decimals: Decimals) {
  text = to_decimals(Millionths(millionths), decimals)
  expect Figure.read(text.replace(",", "")) == to_places(Figure.units(millionths), decimals)
  expect text.cut('.').1?.size == decimals
}

expect to_decimals(1_234_000_050, 6) == "1,234.000050"

test "a total may be too large to be a figure" {
  expect two_decimals(12_000_000_000_000_005_000) == "12,000,000,000,000.01"
}

test "the hours are blank, or 0.01 to 200 with up to two decimals" {
  expect read_hours(" ") is some(none)
  expect read_hours(".01") == some(some(0.01)) and read_hours("200") == some(some(200))
  expect read_hours(each("0", "-1", "200.01", "0.655", "1,5", ".", "2 h")) is none
}
