import test_tabs { BrowserTab, css, open_tab, role, wait }
import ./helpers { board_of, open_board, paste_in, sample_totals, totals_on }
import ./samples

with test_tabs

const aisle = """
  Location|Item|Quantity|Unit value|Pack size|Still sealed
  A-10|Ball bearings|180|$12.50|10|85%
  a-2|1/4" washers|2,400|3|100|90
  A-9|Hex nuts|2400|.20|100|90
  """

fn items(tab: BrowserTab) -> List<Text> { tab.texts(css(".crew .item")) }

fn sample_items() -> List<Text> { samples.all.map(bin => bin.name) }

test "the aisle replaces the samples, and Undo brings them back" {
  tab = open_tab("/")
  tab.click("Try $2.431")
  paste_in(tab, aisle, "Replace all bins")
  expect tab.has_text(css(".toast"), "Added 3 bins, updated 0 and removed 5.")
  expect tab.texts(css(".crew .location")) == ["a-2", "A-9", "A-10"]
  expect items(tab) == [`1/4" washers`, "Hex nuts", "Ball bearings"]
  expect tab.texts(css(".crew .method"))
    == ["Count every piece", "Weigh against a sample", "Count every piece"]
  expect totals_on(tab) == ["61.6", "$22.71", "37", "433.95"]

  // A tried value doesn't follow to the bin that takes the sheet's place.
  expect tab.value("Unit value") == "12.50"
  tab.click("Try $10,000.00")
  tab.click("Undo")
  expect items(tab) == sample_items() and tab.value("Unit value") == "0.04"
}

test "adding and updating changes one bin and adds another, but only once" {
  tab = open_tab("/")
  paste_in(tab, aisle, "Replace all bins")
  for news in ["Added 1 bin, updated 1 and removed 0.", "Added 0 bins, updated 2 and removed 0."] {
    paste_in(tab, "a-9|HEX NUTS|2400|0.04|100|90\n|Rivets|60|0.35|50|0", "Add and update")
    expect tab.is_visible(news)
    expect items(tab) == [`1/4" washers`, "Hex nuts", "Ball bearings", "Rivets"]
    expect tab.texts(css(".crew .method"))[1..]
      == ["Trust sealed packs", "Count every piece", "Tie: count every piece or trust sealed packs"]
    expect totals_on(tab) == ["58.3", "$20.65", "36", "408.43"]
  }
}

test "either button refuses a list with bad lines, and keeps her text" {
  text =
    "B-1|Pins|500|0.10|50|80\n\nB-2|Clips|500|0,04|50|80\nB-3|Studs|500|0.10|50\nb-1|pins|9|1|1|0"
  tab = open_tab("/")
  paste_in(tab, text, each("Add and update", "Replace all bins"))
  expect tab.texts(css(".refusal li")) == [
    "Line 3: The unit value can't be “0,04”. Enter $0.001 to $10,000, with up to 3 decimals.",
    "Line 4: It has 5 cells, and needs 6, with tabs between them.",
    "Line 5: It repeats the location and item of line 1.",
  ]
  expect tab.value("Stock list") == text.replace("|", "\t")

  tab.click("Cancel")
  expect items(tab) == sample_items() and tab.count(css(".toast")) == 0
  tab.click("Paste a stock list")
  expect tab.value("Stock list") == text.replace("|", "\t")
}

test "Undo keeps what another tab has changed since" {
  (tab, other_tab) = (open_tab("/"), open_tab("/"))
  paste_in(tab, aisle, "Replace all bins")
  other_tab.type("Rough quantity", "190")
  other_tab.type(role(:field, "Hours available"), "3")
  tab.click("Undo")
  expect items(tab) == ["Ball bearings"] + sample_items() and tab.value("Hours available") == "3"
  expect tab.texts(css(".crew .stock")).first() == "About 190 at $12.50"
}

fn undo_oldest(tab: BrowserTab) { tab.click(css(".toast:last-child button", text: "Undo")) }

test "undoing the older of two pastes leaves the newer, and undoing both gives back her figure" {
  tab = open_tab("/")
  paste_in(tab, "|M6 washers|24000|0.04|100|90", "Add and update")
  paste_in(tab, "|M6 washers|2500|0.04|100|90", "Add and update")
  for expected in ["2,500", "2,400"] {
    undo_oldest(tab)
    expect tab.value("Rough quantity") == expected
  }
}

test "undoing a paste leaves a later removal, whose Undo then gives back her figure" {
  tab = open_tab("/")
  paste_in(tab, "|M6 washers|24000|0.04|100|90", "Add and update")
  tab.click("Remove bin")
  undo_oldest(tab)
  expect items(tab) == sample_items()[1..]
  undo_oldest(tab)
  expect items(tab) == sample_items() and tab.value("Rough quantity") == "2,400"
}

test "replacing all the bins twice, and undoing the older first, leaves no extra bins" {
  list = ["A-1", "A-2", "A-3"].map(place => "{place}|Hex nuts|2400|3|100|90").join("\n")
  tab = open_tab("/")
  for _ in 0..2 { paste_in(tab, list, "Replace all bins") }
  undo_oldest(tab)
  expect tab.texts(role(:tab)) == ["A-1 Hex nuts", "A-2 Hex nuts", "A-3 Hex nuts"]
  undo_oldest(tab)
  expect items(tab) == sample_items() and totals_on(tab) == sample_totals
}

test "a pasted bin that was removed stays gone when the paste and then the removal are undone" {
  tab = open_tab("/")
  paste_in(tab, "B-1|Pins|500|0.10|50|80", "Add and update")
  tab.click(role(:tab, "B-1 Pins"))
  tab.click("Remove bin")
  for _ in 0..2 {
    undo_oldest(tab)
    expect items(tab) == sample_items() and tab.value("Item") == "Odd springs"
    expect totals_on(tab) == sample_totals
  }

  expect tab.count(css(".toast")) == 0
}

test "a paste and a return to the defaults are undone separately, in either order" {
  tab = open_tab("/")
  tab.type("Time to count a piece", "2")
  paste_in(tab, "B-1|Pins|500|0.10|50|80", "Add and update")
  tab.click("Restore defaults")
  expect totals_on(tab) == ["42.7", "$18.96", "16", "297.61"]

  is_paste_first = each(true, false)
  if is_paste_first {
    undo_oldest(tab)
    expect totals_on(tab) == sample_totals
  } else {
    tab.click(css(".toast:first-child button", text: "Undo"))
    expect totals_on(tab) == ["64.6", "$18.02", "17", "382.50"]
  }

  tab.click("Undo")
  expect tab.value("Time to count a piece") == "2" and items(tab) == sample_items()
  expect totals_on(tab) == ["60.8", "$17.20", "17", "363.20"]
}

test "a pasted bin that was the only one left goes when the removal is undone" {
  tab = open_board(board_of([samples.washers]))
  paste_in(tab, "|Pins|500|0.10|50|80", "Add and update")
  tab.click("Remove bin")
  for expected in ["Pins", "M6 washers"] {
    undo_oldest(tab)
    expect items(tab) == [expected] and tab.value("Item") == expected
  }
}

test "a removal whose Undo has run out isn't taken back by a paste's" {
  tab = open_tab("/")
  paste_in(tab, "|M6 washers|24000|0.04|100|90", "Add and update")
  tab.click("Remove bin")
  wait(20s)
  tab.click("Undo")
  expect items(tab) == sample_items()[1..] and tab.count(css(".toast")) == 0
}

test "a double click on one notice's Undo doesn't press the next one's" {
  tab = open_tab("/")
  for size in [1, 2] {
    paste_in(tab, "|M6 washers|{size}|0.04|100|90", "Add and update")
  }

  tab.double_click(css(".toast:{each("first", "last")}-child button", text: "Undo"))
  expect tab.count(css(".toast")) == 1
}
