import json
import test_tabs { css, open_tab, role, wait }
import ./helpers { long_aisle, open_board, totals_on }

with test_tabs

test "the samples show each method winning, and a tie" {
  tab = open_tab("/")
  for (name, verdict) in [
    ("Flange nuts", "Weigh against a sample"),
    ("Ball bearings", "Count every piece"),
    ("Cable ties", "Trust sealed packs"),
    ("Odd springs", "Tie: count every piece or trust sealed packs"),
  ] {
    tab.click(role(:tab, name))
    expect tab.value("Item") == name and tab.texts(css(".verdict")) == [verdict]
  }
}

test "a half-typed or tried value doesn't follow to another bin" {
  tab = open_tab("/")
  tab.click("Try $2.431")
  tab.type("Rough quantity", "12x")
  tab.click(role(:tab, "Flange nuts"))
  expect tab.value("Rough quantity") == "5,000" and tab.value("Unit value") == "0.22"
  tab.click(role(:tab, "M6 washers"))
  expect tab.value("Rough quantity") == "2,400" and tab.value("Unit value") == "0.04"
}

test "a new bin is ready to be named, and is still open after a reload" {
  tab = open_tab("/")
  tab.click("New bin")
  expect tab.is_focused("Item") and tab.texts(css("[aria-selected=true]")) == ["Unnamed bin"]
  tab.type("Item", "Rivets")
  tab.type("Pack size", "40")
  tab.reload()
  expect tab.value("Item") == "Rivets" and tab.value("Pack size") == "40"
  tab.click(role(:tab, "M6 washers"))
  expect tab.value("Pack size") == "100"
}

test "a new bin starts with the open one's figures, and not with a value that's being tried" {
  tab = open_tab("/")
  tab.click(role(:tab, "Flange nuts"))
  tab.press_in("Ruler of unit values", "end")
  expect tab.texts(css(".cursor")) == ["Trying $10,000.00"]
  tab.click("New bin")
  expect ["Rough quantity", "Unit value", "Pack size", "Still sealed"].map(box => tab.value(box))
    == ["5,000", "0.22", "200", "80"]
  expect tab.texts(css(".cursor")) == ["This bin $0.22"]
  expect totals_on(tab) == ["55.4", "$26.91", "17", "390.14"]
}

test "Undo brings a removed bin back to its place, as it was" {
  tab = open_tab("/")
  names = tab.texts(role(:tab))
  tab.click(role(:tab, "Ball bearings"))
  tab.type("Pack size", "12")
  tab.click("Remove bin")
  expect tab.value("Item") == "Flange nuts" and tab.count(role(:tab)) == 4
  tab.click("Undo")
  expect tab.texts(role(:tab)) == names and tab.value("Pack size") == "12"
}

test "a double click removes only one bin, and the last can't be removed" {
  tab = open_tab("/")
  tab.double_click("Remove bin")
  expect tab.count(role(:tab)) == 4
  for _ in 0..3 { tab.click("Remove bin") }
  expect tab.is_disabled("Remove bin") and tab.value("Item") == "Odd springs"
}

test "a bin that's restored after the browser's data was cleared keeps a sheet to itself" {
  tab = open_tab("/")
  tab.click("New bin")
  tab.type("Item", "Rivets")
  tab.click("Remove bin")
  tab.store(:unsent, "board", none)
  tab.click("Undo")
  tab.click("New bin")
  tab.type("Item", "Pins")
  expect tab.texts(css(".crew .item"))[5..] == ["Rivets", "Pins"]
}

test "Undo brings a bin back even if a new one has taken its id" {
  tab = open_tab("/")
  tab.click("New bin")
  tab.type("Item", "Rivets")
  tab.click("Remove bin")
  tab.store(:unsent, "board", none)
  tab.click("New bin")
  tab.type("Item", "Pins")
  tab.click("Undo")
  expect tab.texts(css(".crew .item"))[5..] == ["Pins", "Rivets"]
  expect tab.value("Item") == "Rivets"
}

test "with 105 bins the stamp stays where it was, and a crew row opens its sheet and tab in view" {
  set_time_limit(120s)
  tab = open_board(long_aisle(1))
  tab.resize(1366, 700)
  usual = tab.bounding_box(css("tfoot"))
  tab.store(:unsent, "board", json.encode(long_aisle(105)))
  expect tab.count(role(:tab)) == 105 and tab.bounding_box(css("tfoot")) == usual

  wait(1s)
  tab.click(role(:button, "Part 90"))
  wait(1s)
  expect tab.value("Item") == "Part 90"
  for selector in [".boxes", ".stamp", "[role=tab][aria-selected=true]"] {
    box = tab.bounding_box(css(selector))
    expect box.x >= 0.0 and box.x + box.width <= 1366.0
    expect box.y >= 0.0 and box.y + box.height <= 700.0
  }
}
