fn tabbed(text: Str) -> Text { text.replace("|", "\t") }

fn reasons_against(text: Str) -> List<Text> {
  _ = read(tabbed(text)) catch refusal { return refusal.reasons }
  []
}

test "cells are trimmed, quote marks are text, and numbers are read as their fields read them" {
  text = "\r\n LOCATION |Item\r\n a-2\u{a0}|\"1/4\" washers |2,400|$.5|100|90%\r\n|||||\n|Rivets|60|3.|50|0"
  expect read(tabbed(text)) == [
    Bin {
      location: "a-2",
      name: `"1/4" washers`,
      quantity: 2400,
      unit_value: 0.5,
      pack_size: 100,
      sealed_percent: 90,
    },
    Bin { name: "Rivets", quantity: 60, unit_value: 3, pack_size: 50, sealed_percent: 0 },
  ]
}

test "a list with no bins is refused" {
  expect reasons_against(each("", " \n|\n", "location|item\n")) == ["The list has no bins in it."]
}

test "only the first row can be a heading" {
  expect read(tabbed("A|Pins|1|1|1|0\nLocation|Pins|1|1|1|0")).size == 2
}

test "every fault is given, and a bad line can be repeated too" {
  expect reasons_against("A| |0|1|1|\n|Écrous|1|1|1|0|\n |éCROUS|1|1|1|0\nA,Pins,1,1,1,0") == [
    "Line 1: The item is blank. The quantity can't be “0”. Enter a whole number from 1 to 10,000,000."
      + " The share still sealed is blank. Enter a whole number from 0 to 100.",
    "Line 2: It has 7 cells, and needs 6, with tabs between them.",
    "Line 3: It repeats the location and item of line 2.",
    "Line 4: It has 1 cell, and needs 6, with tabs between them.",
  ]
}

test "any bins' figures are read back" (first: Bin, others: List<Bin>) {
  var bins = [first] + others, text = ""
  for at, edit bin in bins {
    (bin.location, bin.name) = ("A-{at}", "Pins")
    text.add("A-{at}|Pins|{bin.quantity}|{bin.unit_value}|{bin.pack_size}|{bin.sealed_percent}\n")
  }

  expect read(tabbed(text)) == bins
}
