import json
import sim
import test_tabs { css, open_tab, role }
import ./helpers { board_of, samples_with }
import ./samples { washers }

with test_tabs

test "a reload keeps what was written, and drops a value that was only tried" {
  tab = open_tab("/")
  tab.type("Unit value", "1")
  tab.type("Weight of packs opened", "9")
  tab.type("Time to weigh a load", "10")
  scores = tab.texts(css(".score"))
  tab.click("Try $10,000.00")
  tab.reload()
  expect tab.value("Unit value") == "1.00" and tab.texts(css(".score")) == scores
}

test "two tabs that edit the same bin keep each other's changes" {
  (first, second) = (open_tab("/"), open_tab("/"))
  first.type("Rough quantity", "90")
  second.type("Pack size", "25")
  first.type("Rough quantity", "900")
  expect first.value("Pack size") == "25" and second.value("Rough quantity") == "900"

  second.type("Rough quantity", "700")
  expect first.value("Rough quantity") == "700"
}

test "two tabs that add, edit, remove and restore bins leave each other's alone" {
  (first, second) = (open_tab("/"), open_tab("/"))
  first.click("New bin")
  second.click("New bin")
  first.type("Item", "Rivets")
  first.click("Remove bin")
  second.type("Item", "Pins")
  second.type("Rough quantity", "70")
  second.click(role(:tab, "Flange nuts"))
  second.click("Remove bin")
  first.click("Undo")
  first.type("Unit value", "3")

  for tab in [first, second] {
    expect tab.texts(css(".crew .item"))
      == ["M6 washers", "Ball bearings", "Cable ties", "Odd springs", "Rivets", "Pins"]
    expect tab.texts(css(".crew .stock")) == [
      "About 2,400 at $0.04",
      "About 180 at $12.50",
      "About 20,000 at $0.008",
      "About 60 at $0.35",
      "About 2,400 at $3.00",
      "About 70 at $0.04",
    ]
  }
}

test "saved text that breaks a rule gives the samples" {
  tab = open_tab("/")
  tab.type("Pack size", "77")
  text = tab.stored(:unsent, "board") else panic("nothing was saved")
  for damaged in [
    text.replace("77", "0"),
    text.replace(`"id":1`, `"id":0`),
    `{"sheets":[],"next_id":0}`,
    `{"stet_version":2,"sheets":[],"next_id":0}`,
    "rubbish",
  ] {
    tab.store(:unsent, "board", damaged)
    tab.reload()
    expect tab.value("Pack size") == "100"
  }
}

test "the sheet still works when the browser can't save" {
  tab = open_tab("/")
  tab.set_storage_full(true)
  tab.type("Unit value", "1")
  expect tab.texts(css(".verdict")) == ["Weigh against a sample"]
}

test "what the first version saved is still read" {
  pins = `{"name":"Pins","quantity":900,"unit_value":0.125,"pack_size":30,"sealed_percent":50}`
  tab = open_tab("/")
  tab.store(:local, "board", `{"sheets":[{"id":7,"bin":` + pins + `}],"next_id":8}`)
  tab.reload()
  expect tab.texts(css(".crew .item, .crew .stock")) == ["Pins", "About 900 at $0.125"]
}

test "what the second version saved opens with no locations and no limit" {
  pins = `{"name":"Pins","quantity":900,"unit_value":0.125,"pack_size":30,"sealed_percent":50}`
  tab = open_tab("/")
  tab.store(
    :unsent,
    "board",
    `{"stet_version":2,"sheets":[{"id":7,"bin":` + pins + `}],"next_id":8}`,
  )
  tab.reload()
  expect tab.value("Item") == "Pins" and tab.value(role(:field, "Location")) == ""
  expect tab.value("Hours available") == ""
}

test "a board that an earlier build saved is carried on from" {
  pins = Bin { ..washers, name: "Pins" }
  earlier = board_of(samples_with(pins), assumptions: Assumptions { sample_size: 7 })
  tab = open_tab("/")
  tab.store(:local, "board", json.encode(earlier))
  tab.reload()
  tab.type("Pack size", "30")
  tab.reload()
  expect tab.value("Item") == "Pins" and tab.value("Size of the sample") == "7"
  expect tab.value("Pack size") == "30"
}

test "the page says so when it can't read the saved board, until that's replaced" {
  tab = open_tab("/")
  expect not tab.is_visible(css(".unreadable"))
  tab.store(:unsent, "board", `{"stet_version":3,"bins":[]}`)
  tab.reload()
  expect tab.is_visible(css(".unreadable"))
  tab.type("Pack size", "30")
  expect not tab.is_visible(css(".unreadable"))
}

test "any saved board is shown, or else there's a warning" (
  bin: Bin,
  is_cut_short: Bool,
  is_from_earlier_build: Bool,
) {
  set_time_limit(120s)
  text = json.encode(board_of(samples_with(bin)))
  tab = open_tab("/")
  tab.store(
    if is_from_earlier_build { :local } else { :unsent },
    "board",
    if is_cut_short { text.first_bytes(Sim.below(text.size - 1) + 1) } else { text },
  )
  tab.reload()
  expect tab.is_visible(css(".unreadable")) == is_cut_short
  expect is_cut_short or tab.value(role(:field, "Pack size")) == bin.pack_size.with_commas()
}
