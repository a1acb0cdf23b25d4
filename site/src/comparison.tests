import test_tabs { BrowserTab, css, open_tab, role }
import ./assumptions { Assumptions }
import ./bin { Bin }
import ./estimates { Estimates }
import ./helpers {
  board_of, decimals_needed, figures_in, open_board, samples_with, stamped, to_places, totals_on,
}
import ./samples { washers }
import ./scores { Contest, Weights }

with test_tabs

// estimates.tests and scores.tests show how these figures were worked out.
test "the washers' columns show their workings, parts and scores" {
  tab = open_tab("/")
  expect tab.texts(css(".instructions")) == [
    "Open 21 packs. Count 2,400 pieces by hand.",
    "Open 1 pack. Count 25 pieces by hand. Weigh the rest in 5 loads.",
    "Tally 21 sealed packs. Count 300 pieces by hand.",
  ]
  expect tab.texts(css("[data-method=weigh] .working"))
    == ["9.2 min × 4", "19.05 pieces off at $0.04 $0.762 × 5", "1 pack × 2"]
  expect tab.texts(css(".part"))
    == ["170.00", "36.80", "20.40", "0.96", "3.81", "8.52", "42.00", "2.00", "0.00"]
  expect tab.texts(css(".score")) == ["212.96", "42.61", "28.92"]
  expect tab.texts(css(".outcome"))
    == ["184.04 points worse", "13.69 points worse", "Count this way"]
}

test "the stamp follows the unit value as it's typed" {
  tab = open_tab("/")
  tab.type("Unit value", "1")
  expect tab.texts(css(".outcome"))
    == ["101.95 points worse", "Count this way", "99.35 points worse"]
}

test "with money weighted at zero, the unit value changes no score" {
  tab = open_tab("/")
  tab.type("Weight of money at risk", "0")
  for value in ["0.001", "10000"] {
    tab.type("Unit value", value)
    expect tab.texts(css(".score")) == ["212.00", "38.80", "20.40"]
  }
}

test "every column in a tie is stamped as one" {
  tab = open_tab("/")
  tab.type("Still sealed", "0")
  tab.type("Unit value", "5")
  expect tab.texts(css(".stamp")) == ["Tie", "Tie"]
  expect tab.texts(css(".verdict")) == ["Tie: count every piece or trust sealed packs"]

  for name in ["minutes spent", "money at risk", "packs opened"] {
    tab.type("Weight of {name}", "0")
  }

  expect tab.texts(css(".stamp")) == ["Tie", "Tie", "Tie"]
}

// A column's three parts, its score and what's under that.
fn column_of(tab: BrowserTab, method: Method) -> Text {
  tab.texts(css("[data-method={method.name}] :is(.part, .score, .outcome)")).join(" ")
}

test "parts and scores have two decimals and the workings stay exact, on screen and on paper" {
  tab = open_tab("/")
  tab.type("Rough quantity", "286")
  tab.type("Unit value", "3.638")
  tab.type("Pack size", "25")
  tab.type("Still sealed", "50")
  tab.set_printing(each(false, true))
  expect column_of(tab, :count) == "25.60 10.40 10.00 46.00 Count this way"
  expect column_of(tab, :weigh) == "28.80 38.89 2.00 69.69 23.69 points worse"
  expect column_of(tab, :trust) == "9.60 51.33 0.00 60.93 14.93 points worse"
  expect tab.texts(css("[data-method=count] .working"))[1]
    == "0.572 pieces off at $3.638 $2.080936 × 5"
}

test "weighing the bearings risks exactly 80.625 points, and the half goes up" {
  tab = open_tab("/")
  tab.click(role(:tab, "Ball bearings"))
  expect column_of(tab, :weigh) == "28.80 80.63 2.00 111.43 19.33 points worse"
  expect tab.texts(css(".score"))[0] == "92.10"
}

// The exact differences are 102.02125 and 99.23225, which would both round down.
test "points worse is the difference between the scores as shown" {
  tab = open_tab("/")
  tab.type("Unit value", "0.999")
  expect tab.texts(css(".score")) == ["235.98", "133.95", "233.19"]
  expect tab.texts(css(".outcome"))
    == ["102.03 points worse", "Count this way", "99.24 points worse"]
  expect tab.texts(css(".mark")) == ["Weigh from $0.157", "Count all from $2.431"]
}

// The exact scores are 215.768, 53.75425 and 53.841.
test "the parts and scores for a tried value are rounded" {
  tab = open_tab("/")
  tab.click("Try $0.157")
  expect column_of(tab, :count) == "170.00 3.77 42.00 215.77 162.02 points worse"
  expect column_of(tab, :weigh) == "36.80 14.95 2.00 53.75 Count this way"
  expect column_of(tab, :trust) == "20.40 33.44 0.00 53.84 0.09 points worse"
}

test "close scores get the fewest decimals that tell them apart, and other sheets keep two" {
  tab = open_tab("/")
  tab.click(role(:tab, "Ball bearings"))
  tab.type("Unit value", "2.938")
  expect column_of(tab, :count) == "39.600 5.288 30.000 74.888 25.138 points worse"
  expect column_of(tab, :weigh) == "28.800 18.950 2.000 49.750 Count this way"
  expect column_of(tab, :trust) == "4.800 44.951 0.000 49.751 0.001 points worse"

  tab.type("Unit value", "2.939")
  expect tab.texts(css(".score")) == ["74.89", "49.76", "49.77"]
  tab.click(role(:tab, "Odd springs"))
  expect tab.texts(css(".score")) == ["3.41", "24.58", "3.41"]
  expect tab.texts(css(".stamp")) == ["Tie", "Tie"]
}

test "close scores get more decimals for a tried value and on paper, but the totals keep two" {
  tab = open_tab("/")
  tab.click(role(:tab, "Ball bearings"))
  tab.click("Try $8.344")
  expect tab.texts(css(".score")) == ["84.6192", "84.6188", "132.4632"]
  expect tab.texts(css(".outcome"))[0] == "0.0004 points worse"

  tab.type("Rough quantity", "196")
  tab.type("Unit value", "8.577")
  tab.set_printing(each(false, true))
  expect tab.texts(css(".score")) == ["91.61092", "91.61093", "145.51972"]
  expect tab.texts(css(".outcome"))[..2] == ["Count this way", "0.00001 points worse"]
  expect totals_on(tab)[3] == "285.82"
}

test "scores that differ at two decimals keep two, even if they would read the same at three" {
  tab = open_tab("/")
  tab.click(role(:tab, "Ball bearings"))
  tab.type("Rough quantity", "190")
  tab.type("Unit value", "8.808")
  expect tab.texts(css(".score")) == ["91.14", "91.13", "148.37"] and stamped(tab) == [:weigh]
  expect tab.texts(css(".outcome"))[0] == "0.01 points worse"
}

test "a tie gets the decimals that tell it from a close loser" {
  tab = open_tab("/")
  tab.type("Rough quantity", "500")
  tab.type("Unit value", "0.197")
  tab.type("Still sealed", "0")
  expect tab.texts(css(".score")) == ["27.785", "27.792", "27.785"]
  expect tab.texts(css(".outcome")) == ["Tie", "0.007 points worse", "Tie"]
}

// The exact scores are 0.00024, 0.00081 and 0.00204.
test "scores that would all round to 0.00 are told apart, and aren't a tie" {
  bin = Bin { ..washers, quantity: 120, unit_value: 0.001 }
  tab = open_board(board_of(samples_with(bin), Weights { minutes: 0, money: 1, packs: 0 }))
  expect tab.texts(css(".score")) == ["0.000", "0.001", "0.002"] and stamped(tab) == [:count]
  expect tab.texts(css(".outcome"))
    == ["Count this way", "0.001 points worse", "0.002 points worse"]
}

test "scores in the billions are shown in full, each on one line" {
  set_time_limit(120s)
  tab = open_tab("/")
  tab.type("Rough quantity", "9,999,999")
  tab.type("Unit value", "9,999.999")
  for width in [320, 801, 1366] {
    tab.resize(width, 800)
    expect tab.texts(css(".score")) == ["1,000,893,129.60", "4,000,045,061.60", "9,099,980,328.81"]
    expect not tab.overflows_horizontally(css("html, .line"))
    for method in Method.all {
      expect tab.bounding_box(css("[data-method={method.name}] .score")).height < 40.0
    }
  }
}

test "the weights are put in money" {
  tab = open_tab("/")
  expect tab.texts(css(".exchange"))
    == ["These weights value an hour's work at $48.00, and an opened pack at $0.40."]
  tab.type("Weight of money at risk", "0")
  expect tab.texts(css(".exchange")) == ["With money ignored, the unit value doesn't matter."]
}

// All nine workings show the right figures, and multiply out to their parts. Those add up to the
// scores, and the lowest exact scores are stamped.
fn expect_true_columns(tab: BrowserTab, bin: Bin, weights: Weights, assumptions: Assumptions) {
  workings = tab.texts(css(".working")).map(text => figures_in(text))
  parts = tab.texts(css(".part")).flat_map(text => figures_in(text))
  totals = tab.texts(css(".score")).flat_map(text => figures_in(text))
  outcomes = tab.texts(css(".outcome"))
  best = totals.min() else panic("there are no scores")

  contest = Contest { estimates: Estimates(bin, assumptions), weights }
  places = decimals_needed(Method.all.map(method => contest.score(method, bin.unit_value)))
  for text in tab.texts(css(".part, .score")) {
    expect text.bytes.all(it => it is '0'..='9' | ',' | '.') and text.cut('.').1?.size == places
  }

  var exact = List<Figure>()
  for i, method in Method.all {
    cost = contest.estimates.get(method)
    [minutes, pieces, price] = figures_in("{cost.minutes} {cost.pieces_at_risk} {bin.unit_value}")
      else panic("those are three figures")
    packs = Figure(cost.packs_opened)
    dollars = Figure.units(cost.pieces_at_risk.units * bin.unit_value.units)
    exact.push(minutes * weights.minutes + dollars * weights.money + packs * weights.packs)

    expect workings[i] == [minutes, Figure(weights.minutes)]
    expect workings[i + 3] == [pieces, price, dollars, Figure(weights.money)]
    expect workings[i + 6] == [packs, Figure(weights.packs)]
    expect [parts[i], parts[i + 3], parts[i + 6]] == [
      minutes * weights.minutes,
      to_places(dollars * weights.money, places),
      packs * weights.packs,
    ]
    expect totals[i] == parts[i] + parts[i + 3] + parts[i + 6]
    expect totals[i] == to_places(exact[i], places)
  }

  expect stamped(tab) == Method.all.filter(method => exact[Int(method)] == exact.min())
  for i, points in exact {
    if points != exact.min() {
      expect figures_in(outcomes[i]) == [totals[i] - best]
    } else {
      expect outcomes[i]
        == if exact.count(it => it == points) > 1 { "Tie" } else { "Count this way" }
    }
  }
}

test "any saved sheet's workings multiply out, its parts add up and its lowest scores are stamped" (
  bin: Bin,
  weights: Weights,
  assumptions: Assumptions,
) {
  tab = open_board(board_of(samples_with(bin), weights, assumptions))
  expect_true_columns(tab, bin, weights, assumptions)
}

test "the columns follow any figures and weights that are typed in" (bin: Bin, weights: Weights) {
  set_time_limit(120s)
  tab = open_tab("/")
  tab.type("Rough quantity", "{bin.quantity}")
  tab.type("Unit value", "{bin.unit_value}")
  tab.type("Pack size", "{bin.pack_size}")
  tab.type("Still sealed", "{bin.sealed_percent}")
  tab.type("Weight of minutes spent", "{weights.minutes}")
  tab.type("Weight of money at risk", "{weights.money}")
  tab.type("Weight of packs opened", "{weights.packs}")
  expect_true_columns(tab, bin, weights, Assumptions {})
}
