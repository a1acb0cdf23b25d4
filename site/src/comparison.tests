import test_tabs { css, open_tab }
import ./assumptions { Assumptions }
import ./bin { Bin }
import ./estimates { Estimates }
import ./helpers { board_with, figures_in, open_board }
import ./scores { Weights }

with test_tabs

// estimates.tests and scores.tests show how these figures were worked out.
test "the washers' columns show their workings, parts and scores" {
  tab = open_tab("/")
  expect tab.texts(css(".instructions")) == [
    "Open 21 packs. Count 2,400 pieces by hand.",
    "Open 1 pack. Count 25 pieces by hand. Weigh the rest in 5 loads.",
    "Tally 21 sealed packs. Count 300 pieces by hand.",
  ]
  expect tab.texts(css("[data-method=weigh] .working"))
    == ["9.2 min × 4", "19.05 pieces off at $0.04 $0.762 × 5", "1 pack × 2"]
  expect tab.texts(css(".part"))
    == ["170.00", "36.80", "20.40", "0.96", "3.81", "8.52", "42.00", "2.00", "0.00"]
  expect tab.texts(css(".score")) == ["212.96", "42.61", "28.92"]
  expect tab.texts(css(".outcome"))
    == ["184.04 points worse", "13.69 points worse", "Count this way"]
}

test "the stamp follows the unit value as it's typed" {
  tab = open_tab("/")
  tab.type("Unit value", "1")
  expect tab.texts(css(".outcome"))
    == ["101.95 points worse", "Count this way", "99.35 points worse"]
}

test "with money weighted at zero, the unit value changes no score" {
  tab = open_tab("/")
  tab.type("Weight of money at risk", "0")
  for value in ["0.001", "10000"] {
    tab.type("Unit value", value)
    expect tab.texts(css(".score")) == ["212.00", "38.80", "20.40"]
  }
}

test "every column in a tie is stamped as one" {
  tab = open_tab("/")
  tab.type("Still sealed", "0")
  tab.type("Unit value", "5")
  expect tab.texts(css(".stamp")) == ["Tie", "Tie"]
  expect tab.texts(css(".verdict")) == ["Tie: count every piece or trust sealed packs"]

  for name in ["minutes spent", "money at risk", "packs opened"] {
    tab.type("Weight of {name}", "0")
  }

  expect tab.texts(css(".stamp")) == ["Tie", "Tie", "Tie"]
}

fn read_figure(text: Str) -> Figure {
  Figure.read(text.replace(",", "")) else panic("not a figure")
}

test "the parts on screen add up to the scores on screen, and the lowest are stamped" (
  bin: Bin,
  weights: Weights,
) {
  set_time_limit(120s)
  tab = open_tab("/")
  tab.type("Rough quantity", "{bin.quantity}")
  tab.type("Unit value", "{bin.unit_value}")
  tab.type("Pack size", "{bin.pack_size}")
  tab.type("Still sealed", "{bin.sealed_percent}")
  tab.type("Weight of minutes spent", "{weights.minutes}")
  tab.type("Weight of money at risk", "{weights.money}")
  tab.type("Weight of packs opened", "{weights.packs}")

  totals = tab.texts(css(".score")).map(text => read_figure(text))
  typed = board_with(bin, weights, Assumptions {}).contest(bin)
  for i, method in Method.all {
    expect totals[i] == typed.score(method, bin.unit_value)
    column = "[data-method={method.name}]"
    expect tab.texts(css("{column} .part")).sum(text => read_figure(text).units) == totals[i].units
    expect tab.is_visible(css("{column} .stamp")) == (totals[i] == totals.min())
  }
}

test "the weights are put in money" {
  tab = open_tab("/")
  expect tab.texts(css(".exchange"))
    == ["These weights value an hour's work at $48.00, and an opened pack at $0.40."]
  tab.type("Weight of money at risk", "0")
  expect tab.texts(css(".exchange")) == ["With money ignored, the unit value doesn't matter."]
}

test "all nine workings show the right figures, and multiply out to their parts" (
  bin: Bin,
  weights: Weights,
  assumptions: Assumptions,
) {
  tab = open_board(board_with(bin, weights, assumptions))
  workings = tab.texts(css(".working")).map(text => figures_in(text))
  parts = tab.texts(css(".part")).map(text => read_figure(text))
  totals = tab.texts(css(".score")).map(text => read_figure(text))
  outcomes = tab.texts(css(".outcome"))
  best = totals.min() else panic("there are no scores")

  for i, method in Method.all {
    cost = Estimates(bin, assumptions).get(method)
    (minutes, pieces) = (read_figure("{cost.minutes}"), read_figure("{cost.pieces_at_risk}"))
    (price, packs) = (read_figure("{bin.unit_value}"), Figure(cost.packs_opened))
    dollars = Figure.units(cost.pieces_at_risk.units * bin.unit_value.units)

    expect workings[i] == [minutes, Figure(weights.minutes)]
    expect workings[i + 3] == [pieces, price, dollars, Figure(weights.money)]
    expect workings[i + 6] == [packs, Figure(weights.packs)]
    expect [parts[i], parts[i + 3], parts[i + 6]]
      == [minutes * weights.minutes, dollars * weights.money, packs * weights.packs]
    expect totals[i] == parts[i] + parts[i + 3] + parts[i + 6]

    if totals[i] > best {
      expect figures_in(outcomes[i]) == [totals[i] - best]
    } else {
      expect outcomes[i]
        == if totals.count(it => it == best) > 1 { "Tie" } else { "Count this way" }
    }
  }
}
