// What comes out on paper.
import test_tabs { BrowserTab, css, open_tab, role, wait }
import ./assumptions { Assumptions }
import ./bin { Bin }
import ./helpers { board_of, open_board, samples_with, stamped }
import ./samples { bearings, washers }
import ./scores { Weights }

with test_tabs

// Inside 12 mm margins, this is as narrow as A4 and as short as US Letter.
const paper_width = 703
const paper_height = 965

fn print(tab: BrowserTab) {
  tab.set_printing(true)
  tab.resize(paper_width, paper_height)
}

// The crew list starts a page of its own, so this measures all that's above it.
fn fits_on_one_page(tab: BrowserTab) -> Bool {
  (top, bottom) = (tab.bounding_box(css("main")), tab.bounding_box(css(".groups")))
  bottom.y + bottom.height - top.y <= F64(paper_height)
}

test "paper has all the screen's figures and orders, and none of its buttons" {
  tab = open_tab("/")
  tab.click(role(:tab, "Flange nuts"))
  tab.click("Remove bin")
  kept = [
    ".instructions", ".weight", ".working", ".part", ".score", ".stamp", ".mark", ".band",
    ".numbered", ".cursor", ".scope", ".range", ".way", ".entry", ".workings", ".crew th",
    ".crew .item", ".crew .stock", ".crew .method", ".crew .steps", ".crew .blank", ".total",
    ".duration",
  ]
  left_out = ["[role=tab]", "button.small", ".toast", ".trial"]
  on_screen = kept.map(selector => tab.texts(css(selector)))
  for selector in left_out { expect tab.is_visible(css(selector)) }
  expect not tab.is_visible(css(".full-name"))

  print(tab)
  for i, selector in kept {
    expect on_screen[i].size > 0 and tab.texts(css(selector)) == on_screen[i]
  }

  for selector in left_out { expect not tab.is_visible(css(selector)) }
}

test "the count sheet and its assumptions fit on one page" {
  tab = open_tab("/")
  tab.click(role(:tab, each("M6 washers", "Odd springs")))
  print(tab)
  expect fits_on_one_page(tab) and not tab.overflows_horizontally(css("html"))
}

test "a sheet with five decimals fits on one page too" {
  bin = Bin { ..bearings, quantity: 196, unit_value: 8.577 }
  tab = open_board(board_of(samples_with(bin)))
  print(tab)
  expect tab.texts(css(".score"))[0] == "91.61092" and fits_on_one_page(tab)
}

test "a long crew list is printed in full" {
  set_time_limit(120s)
  board = board_of(samples.all + List.filled_by(400, at => Bin { ..washers, name: "Bin {at}" }))
  tab = open_board(board)
  wait(1s)

  // The Print button gives the page no chance to draw more rows, so they have to be there already.
  expect tab.count(css(".crew .item")) == 405
  print(tab)
  expect tab.texts(css(".crew .item")) == board.sheets.map(sheet => sheet.bin.name)
  (frame, rows) = (tab.bounding_box(css(".jobs")), tab.bounding_box(css(".jobs tbody")))
  expect rows.y + rows.height <= frame.y + frame.height
}

test "a value that's only tried isn't printed, so the stamp agrees with the crew list" {
  tab = open_tab("/")
  tab.click("Try $2.431")
  expect stamped(tab) == [:count]
  print(tab)
  expect stamped(tab) == [:trust] and tab.value("Unit value") == "0.04"
  expect tab.texts(css(".crew .method")).first() == "Trust sealed packs"
}

test "the Print button drops a tried value" {
  tab = open_tab("/")
  tab.click("Try $2.431")
  tab.click("Print the sheets")
  expect stamped(tab) == [:trust] and tab.value("Unit value") == "0.04"
}

test "a half-typed entry is printed as the number that's in use" {
  tab = open_tab("/")
  tab.type("Pack size", "12x")
  expect tab.count(css(".problem")) == 1
  print(tab)
  expect tab.value("Pack size") == "100" and tab.count(css(".problem")) == 0
}

test "a shortfall is on paper, and the sheet still fits with the crew's orders under its stamp" {
  tab = open_tab("/")
  tab.click(role(:tab, "Ball bearings"))
  tab.type("Hours available", "0.5")
  print(tab)
  expect tab.texts(css(".short")) == ["2.1 minutes short"] and tab.count(css(".to-fit")) == 2
  expect tab.is_visible(css(".instead")) and tab.is_visible(css(".changes"))
  expect tab.value("Hours available") == "0.5" and fits_on_one_page(tab)
}

test "the longest entries aren't cut off" {
  bin = Bin {
    name: "M6 x 20 stainless hex socket cap screws, DIN 912, aisle 14 bay C",
    location: "Mezzanine-14-C-0032",
    quantity: 10_000_000,
    unit_value: 9_999.999,
    pack_size: 10_000_000,
    sealed_percent: 100,
  }

  rates = Assumptions { seconds_per_piece: 3599.99, hand_error: 99.99, pieces_per_load: 10_000_000 }
  tab = open_board(board_of(samples_with(bin), assumptions: rates))
  print(tab)
  expect tab.texts(css(".full-name")) == [bin.name] and not tab.is_visible(css("#item"))
  expect tab.texts(css(".full-location")) == [bin.location]
  for selector in ["html", ".jobs", "td", "label", "input"] {
    expect not tab.overflows_horizontally(css(selector))
  }

  expect fits_on_one_page(tab)
}
