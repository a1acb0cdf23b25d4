// Reads the rows that are copied from a spreadsheet.
import unicode
import ./bin { Bin }
import ./numbers { Format }

pub data Refusal { reasons: List<Text> }

// Two lines or bins are the same one if their locations and items differ only in case.
pub fn identity(location: Str, item: Str) -> (Text, Text) {
  (unicode.name_key(location), unicode.name_key(item))
}

// Gives a bin for every row, or else fails with a reason for every bad line.
pub fn read(text: Str) -> List<Bin> {
  claim if succeeds { result.size > 0 and result.size == rows_in(text).size }

  var bins = List<Bin>(), reasons = List<Text>(), first_lines = Map<(Text, Text), Int>()
  for count, row in rows_in(text) {
    invariant bins.size == count or not reasons.is_empty()

    var faults = List<Text>()
    if read_bin(row.cells, edit faults) is some(bin) { bins.push(bin) }
    if row.cells is [location, item, ..] and not item.is_empty() {
      first = first_lines.get_or_insert(identity(location, item), row.line)
      if first != row.line {
        faults.push("It repeats the location and item of line {first}.")
      }
    }

    if not faults.is_empty() { reasons.push("Line {row.line}: {faults.join(" ")}") }
  }

  if not reasons.is_empty() { fail Refusal { reasons } }
  if bins.is_empty() { fail Refusal { reasons: ["The list has no bins in it."] } }
  bins
}

data Row { line: Int, cells: List<Text> }

// Leaves out blank lines and the heading, though they count toward the line numbers.
fn rows_in(text: Str) -> List<Row> {
  var rows = List<Row>()
  for at, line in text.lines() {
    cells: List<Text> = line.split('\t').list().map(cell => "{unicode.trim(cell)}")
    if cells.any(cell => not cell.is_empty()) { rows.push(Row { line: at + 1, cells }) }
  }

  if rows.first() is some(first) and first.cells[0].equals_no_case_ascii("Location") {
    _ = rows.remove(0)
  }

  rows
}

fn read_bin(cells: [Text], edit faults: List<Text>) -> Bin? {
  claim result is not none or not faults.is_empty()

  if cells.size != 6 {
    faults.push("It has {cells.size.with_noun("cell")}, and needs 6, with tabs between them.")
    return none
  }

  if cells[1].is_empty() { faults.push("The item is blank.") }
  quantity = read_number("quantity", cells[2], numbers.quantity(), edit faults)
  unit_value = read_number("unit value", cells[3], numbers.unit_value(), edit faults)
  pack_size = read_number("pack size", cells[4], numbers.quantity(), edit faults)
  sealed_percent = read_number("share still sealed", cells[5], numbers.whole_percent(), edit faults)
  Bin {
    location: cells[0],
    name: cells[1],
    quantity: try quantity,
    unit_value: try unit_value,
    pack_size: try pack_size,
    sealed_percent: try sealed_percent,
  }
}

fn read_number<T: Owned>(title: Str, cell: Str, format: Format<T>, edit faults: List<Text>) -> T? {
  read_cell = format.read
  number = read_cell(cell)
  if number is none {
    fault: Text = if cell.is_empty() { "is blank" } else { "can't be “{cell}”" }
    faults.push("The {title} {fault}. {format.hint}")
  }

  number
}
