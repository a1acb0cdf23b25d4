import test_tabs { BrowserTab, css, open_tab, role }
import ./assumptions { Assumptions }
import ./bin { Bin }
import ./board { Hours }
import ./helpers {
  board_of, decimals_needed, figures_in, open_board, sample_totals, stamped, to_hundredth,
  to_places, totals_on,
}
import ./methods
import ./samples { bearings, washers }
import ./scores { Figure, Weights }

with test_tabs

test "the samples' totals" {
  tab = open_tab("/")
  tab.set_printing(each(false, true))
  expect totals_on(tab) == sample_totals
  expect tab.texts(css(".duration")) == ["0 h 40.9 min"]
}

// Each of these scores 46.00468.
test "a total is rounded once, and isn't the sum of the rounded sheets" {
  bin = Bin { name: "Pins", quantity: 286, unit_value: 3.638, pack_size: 25, sealed_percent: 50 }
  tab = open_board(board_of(["A-1", "A-2", "A-3"].map(location => Bin { ..bin, location })))
  for location in ["A-1", "A-2", "A-3"] {
    tab.click(role(:tab, "{location} Pins"))
    expect stamped(tab) == [:count] and tab.texts(css(".score"))[0] == "46.00"
  }

  expect totals_on(tab) == ["19.2", "$6.24", "15", "138.01"]
}

test "a dozen of the dearest bins add up exactly" {
  bin = Bin { ..washers, quantity: 10_000_000, unit_value: 10_000, sealed_percent: 0 }
  rates = Assumptions { hand_error: 100, weighing_error: 100 }
  board = board_of(List.filled(12, bin), Weights { minutes: 0, money: 10 }, rates)
  expect totals_on(open_board(board))
    == ["1,600,000.8", "$1,200,000,000,000.00", "0", "12,000,000,000,000.00"]
}

// The first word of each row's method, with a star if it's marked "To fit the hours".
fn orders(tab: BrowserTab) -> Text {
  cells = tab.texts(css(".crew div:has(> .method)"))
  cells
    .map(cell => cell.cut(' ').0 + if cell.ends_with("To fit the hours") { "*" } else { "" })
    .join(" ")
}

test "at 0.65 hours the bearings are weighed, and their sheet keeps its stamp" {
  tab = open_tab("/")
  tab.click(role(:tab, "Ball bearings"))
  sheet = tab.texts(css(".score, .outcome, .mark, .band"))
  tab.type("Hours available", "0.65")
  expect orders(tab) == "Trust Weigh Weigh* Trust Tie:"
  expect tab.texts(css(".crew .steps"))[2] == tab.texts(css(".instructions"))[1]
  expect totals_on(tab) == ["38.2", "$29.77", "2", "305.63"]
  expect tab.texts(css(".margin, .changes")) == [
    "0.8 minutes to spare",
    "1 row differs from its stamp, with $11.63 more at risk than with no limit.",
  ]
  expect stamped(tab) == [:count] and tab.texts(css(".score, .outcome, .mark, .band")) == sheet
  expect tab.texts(css(".instead"))
    == ["To fit the hours, the crew is told instead: Weigh against a sample"]

  tab.click("Try $10,000.00")
  expect orders(tab) == "Trust Weigh Weigh* Trust Tie:" and totals_on(tab)[3] == "305.63"
  tab.click(role(:tab, "Flange nuts"))
  expect not tab.is_visible(css(".instead")) and not tab.is_visible(css(".short"))
}

test "at 1 hour every bin keeps its stamp" {
  tab = open_tab("/")
  tab.type("Hours available", "1")
  expect tab.texts(css(".margin, .changes"))
    == ["19.1 minutes to spare", "Every bin keeps its stamp."]
}

test "at 0.5 hours nothing fits, until the limit is rubbed out" {
  tab = open_tab("/")
  tab.type("Hours available", "0.5")
  expect tab.texts(css(".short")) == ["2.1 minutes short"]
  expect orders(tab) == "Trust Trust* Trust* Trust Tie:"
  expect totals_on(tab) == ["32.1", "$61.16", "0", "434.22"]

  tab.type("Hours available", "")
  expect orders(tab) == "Trust Weigh Count Trust Tie:" and not tab.is_visible(css(".margin"))
}

test "thousands of minutes have their comma wherever they're shown" {
  tab = open_tab("/")
  tab.type("Rough quantity", "6,000,000")
  tab.type("Still sealed", "0")
  tab.type("Hours available", "1")
  expect tab.texts(css("[data-method=weigh] .working"))[0] == "8,005.4 min × 4"
  expect tab.texts(css("[data-method=weigh] .cost"))[0].starts_with("8,005.4 min,")
  expect tab.texts(css("[data-method=weigh] .workings b"))[0] == "8,005.4 min"
  expect totals_on(tab) == ["8,032.4", "$1,979.45", "0", "42,026.87"]
  expect tab.texts(css(".duration, .short")) == ["133 h 52.4 min", "7,972.4 minutes short"]
}

test "hours that aren't valid leave the limit as it was" {
  tab = open_tab("/")
  tab.type("Hours available", "201")
  expect tab.has_text(css(".problem"), "Still using no limit.")
  tab.type("Hours available", "0.65")
  tab.press("enter")
  tab.type("Hours available", "0.651")
  expect tab.has_text(css(".problem"), "Still using 0.65.") and totals_on(tab)[0] == "38.2"
}

test "the aisle's plan as the hours shrink, and after a reload" {
  tab = open_board(board_of([
    Bin { ..bearings, location: "A-10" },
    Bin { ..washers, location: "a-2", unit_value: 3 },
    Bin { ..washers, location: "A-9", unit_value: 0.2 },
  ]))
  expect tab.texts(css(".duration")) == ["1 h 1.6 min"]
  for (hours, methods, figures) in [
    ("", "Count Weigh Count", "61.6 $22.71 37 433.95"),
    ("1", "Count Trust* Count", "57.5 $27.42 36 439.10"),
    ("0.95", "Count Trust* Weigh*", "54.8 $39.05 22 458.43"),
    ("0.9", "Weigh* Weigh Count", "28.3 $65.46 17 474.50"),
  ] {
    tab.type("Hours available", hours)
    expect orders(tab) == methods and totals_on(tab).join(" ") == figures
  }

  tab.reload()
  expect tab.value("Hours available") == "0.9" and orders(tab) == "Weigh* Weigh Count"
}

test "of two like bins the first on the walk keeps its stamp, however the list is sorted" {
  tab = open_board(board_of([
    Bin { ..bearings, location: "C-10" },
    Bin { ..bearings, location: "C-2" },
  ]))
  tab.type("Hours available", "0.33")
  expect orders(tab) == "Count Count" and totals_on(tab)[0] == "19.8"
  expect tab.texts(css(".margin")) == ["0.0 minutes to spare"]

  tab.type("Hours available", "0.32")
  for column in ["Location", "Location", "Bin", "Bin", "Method", "Method"] {
    tab.click(role(:button, column))
    is_reversed = tab.texts(css(".crew .location")) == ["C-10", "C-2"]
    expect orders(tab) == if is_reversed { "Weigh* Count" } else { "Count Weigh*" }
    expect totals_on(tab) == ["17.1", "$20.63", "16", "203.53"]
  }
}

test "the hours bind even when minutes have no weight" {
  tab = open_board(board_of(samples.all, Weights { minutes: 0, packs: 0 }))
  expect totals_on(tab)[0] == "435.6"
  tab.type("Hours available", "2")
  expect orders(tab) == "Weigh* Count Count Trust* Tie:"
  expect totals_on(tab) == ["107.2", "$10.63", "36", "53.16"]
}

// Weighing takes 9.2 minutes and risks 19.05 pieces. Trusting now takes 25.0, and risks 42.6.
test "a limit can lower the money at risk" {
  rates = Assumptions { seconds_to_tally_pack: 60 }
  board = board_of([washers], Weights { minutes: 0, money: 0 }, rates, hours: 0.2)
  expect open_board(board).texts(css(".changes"))
    == ["1 row differs from its stamp, with $0.94 less at risk than with no limit."]
}

test "a row that leaves out the slow part of a tie is marked" {
  board = board_of([washers], Weights { minutes: 0, money: 0, packs: 0 }, hours: 0.2)
  expect open_board(board).texts(css(".crew .method, .to-fit"))
    == ["Tie: weigh against a sample or trust sealed packs", "To fit the hours"]
}

test "under any limit, the totals are the sums of the planned columns on the bins' own sheets" (
  bin: Bin,
  weights: Weights,
  hours: Hours,
) {
  set_time_limit(120s)
  tab = open_board(board_of([bin, washers, bearings], weights, hours: hours))

  var sums: List<Figure> = [0, 0, 0, 0]
  for row, order in tab.texts(css(".crew .method")) {
    tab.click(css(".crew tbody tr:nth-of-type({row + 1}) .item"))
    workings = tab.texts(css(".working")).map(text => figures_in(text))
    named =
      methods.Method.all.filter(method => order.lower_ascii().contains(method.title.lower_ascii()))

    // Of the methods in a tie, the slowest is the one that's planned.
    column =
      Int(named.min_by(method => -workings[Int(method)][0]) else panic("a row has no method"))
    sums[0] += workings[column][0]
    sums[1] += workings[column + 3][2]
    sums[2] += workings[column + 6][0]

    // The scores on the sheet are rounded, so their exact values come from the workings.
    exact = List.filled_by(3, at => {
      workings[at][0] * weights.minutes
        + workings[at + 3][2] * weights.money
        + workings[at + 6][0] * weights.packs
    })

    expect figures_in(tab.texts(css(".score"))[column])
      == [to_places(exact[column], decimals_needed(exact))]
    sums[3] += exact[column]
    expect tab.is_visible(css(".instead")) == (named != stamped(tab))
  }

  expect figures_in(totals_on(tab).join(" ")) == sums.map(sum => to_hundredth(sum))
}
