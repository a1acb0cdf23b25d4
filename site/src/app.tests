import test_tabs { css, open_tab, wait }
import ./assumptions { Assumptions }
import ./bin { Bin }
import ./helpers { board_of, open_board, paste_in, samples_with, stamped, totals_on }

with test_tabs

const example_list = """
  Location|Item|Quantity|Unit value|Pack size|Still sealed
  A-1|Hex nuts|2400|0.20|100|90
  A-2|Brass inserts|2400|3.00|100|90
  A-3|Ball bearings|180|12.50|10|85
  """

test "the example in README.md works as shown" {
  tab = open_tab("/")
  paste_in(tab, example_list, "Replace all bins")
  expect tab.value("Item") == "Hex nuts" and stamped(tab) == [:weigh]
  expect tab.texts(css(".score")) == ["216.80", "57.85", "63.00"]
  expect tab.texts(css(".mark")) == ["Weigh from $0.157", "Count all from $2.431"]
  expect totals_on(tab)[..2] == ["61.6", "$22.71"]

  tab.type("Hours available", "1")
  expect totals_on(tab)[..2] == ["57.5", "$27.42"] and tab.is_visible("2.5 minutes to spare")
  expect tab.texts(css(".crew :is(.location, .item, .method, .to-fit)")).join("|")
    == "A-1|Hex nuts|Trust sealed packs|To fit the hours"
      + "|A-2|Brass inserts|Count every piece"
      + "|A-3|Ball bearings|Count every piece"
}

test "the largest bin is scored exactly, and fits the window" {
  set_time_limit(120s)
  tab = open_tab("/")
  tab.resize(each(320, 820, 1280), 800)
  tab.type("Item", "W".repeat(120))
  tab.type("Rough quantity", "10,000,000")
  tab.type("Unit value", "9,999.999")
  tab.type("Pack size", "1")
  tab.type("Time to count a piece", "3600")
  tab.type("Error in a hand count", "100")

  // This is 604,500,000 min × 4 + $99,999,990,000 × 5 + 9,000,000 packs × 2.
  expect tab.texts(css(".score")).first() == "502,435,950,000.00"
  expect not tab.overflows_horizontally(css("html"))
}

test "every field shows its longest number in full, at any width" {
  set_time_limit(120s)
  bin = Bin {
    name: "Pins",
    quantity: 10_000_000,
    unit_value: 9_999.999,
    pack_size: 10_000_000,
    sealed_percent: 100,
  }

  rates = Assumptions {
    seconds_per_piece: 3599.99,
    seconds_to_open_pack: 3599.99,
    hand_error: 99.99,
    seconds_to_set_up_scale: 3599.99,
    seconds_per_load: 3599.99,
    pieces_per_load: 10_000_000,
    sample_size: 10_000_000,
    weighing_error: 99.99,
    seconds_to_tally_pack: 3599.99,
    pack_error: 99.99,
  }

  tab = open_board(board_of(samples_with(bin), assumptions: rates))

  // These include the narrowest window for each layout.
  for width in [320, 390, 801, 1025, 1200, 1280, 1366] {
    tab.resize(width, 800)
    for selector in ["html", "label", ".entry", ".entry input"] {
      expect not tab.overflows_horizontally(css(selector))
    }
  }
}

test "a laptop shows a name of 30 characters in full, and the page still fits a phone" {
  set_time_limit(120s)
  tab = open_tab("/")
  tab.resize(1366, 768)
  tab.type(css(".boxes label:first-child input"), "A-12-03B")
  tab.type("Item", "W".repeat(40))
  expect tab.overflows_horizontally(css("#item"))

  for name in ["W".repeat(30), "M10 x 120 socket screws, A2-70"] {
    tab.type("Item", name)
    expect not tab.overflows_horizontally(css(".boxes, .boxes label, .boxes input"))
  }

  tab.resize(320, 800)
  expect not tab.overflows_horizontally(css("html"))
}

test "the bars are drawn to one scale" {
  tab = open_tab("/")
  tab.resize(1280, 900)
  wait(1s)
  longest = tab.bounding_box(css("tfoot [data-method=count] .bar")).width
  shortest = tab.bounding_box(css("tfoot [data-method=trust] .bar")).width
  expect (shortest - longest * 28.92 / 212.96).abs() < 1.0
}

test "clicking and typing at random never breaks the page" {
  set_time_limit(120s)
  open_tab("/").run_random_steps(120)
}
