// The order in which the crew comes to the bins.
import unicode
import ./board { Sheet }

pub fn in_order(sheets: [Sheet]) -> List<Sheet> {
  claim is_permutation(result, sheets)

  sheets.sorted_by(sheet => place(sheet.bin.location))
}

// Blanks go last. A run of digits sorts where any digit would, and then as a number of any size: by
// its length without leading zeros, and then digit by digit.
fn place(location: Str) -> (Bool, List<Int>) {
  var codes = List<Int>(), length_at: Int? = none
  for byte in unicode.name_key(location).bytes {
    if not byte.is_digit() {
      codes.push(byte)
      length_at = none
      continue
    }

    if length_at is none { codes.extend([Int(u8('0')), 0]) }
    at = length_at else (codes.size - 1)
    length_at = at
    if byte != '0' or codes[at] > 0 {
      codes[at] += 1
      codes.push(byte)
    }
  }

  (codes.is_empty(), codes)
}
