import ./bin { Bin }
import ./samples { washers }

fn walked(locations: List<Text>) -> List<Text> {
  sheets = List.filled_by(locations.size, id => Sheet {
    id,
    bin: Bin { ..washers, location: locations[id] },
  })

  in_order(sheets).map(sheet => sheet.bin.location)
}

test "locations ignore case and outer spaces, and blanks go last" {
  expect walked([" ", "A-10", "b", "", " a-2", "A-9", "A", "10", "9"])
    == ["9", "10", "A", " a-2", "A-9", "A-10", "b", " ", ""]
}

test "equal locations stay in the order added" {
  equals: List<Text> = ["é-02 ", "É-2", "\u{a0}é-002", "É-02"]
  expect walked(equals) == equals and walked(equals.reversed()) == equals.reversed()
}

test "a run of digits can be of any length" {
  ordered: List<Text> = ["A0", "A0B", "A1", "A{"9".repeat(30)}", "A1{"0".repeat(30)}", "AA"]
  expect walked(ordered.reversed()) == ordered
}

test "every run of digits is compared as a number" (bays: List<(u8, u16)>) {
  expect walked(bays.map(bay => "R{bay.0}.{bay.1}")) == bays.sorted().map(bay => "R{bay.0}.{bay.1}")
}
