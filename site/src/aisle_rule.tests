import test_tabs { css, open_tab, role }
import ./assumptions { Assumptions }
import ./bands { find_bands }
import ./bin { Bin }
import ./helpers { board_of, figures_in, open_board, samples_with }
import ./scores { Weights }

with test_tabs

test "the washers give a rule in three lines" {
  tab = open_tab("/")
  expect tab.texts(css(".scope")) == [
    "For any bin of about 2,400 pieces in packs of 100, with 90% still sealed, go by the unit value.",
  ]
  expect tab.texts(css(".range")) == ["$0.001 to $0.156", "$0.157 to $2.43", "$2.431 to $10,000.00"]
  expect tab.texts(css(".way"))
    == ["Trust sealed packs", "Weigh against a sample", "Count every piece"]
  expect tab.texts(css("[aria-current=true] .cost")) == ["5.1 min, about 42.6 pieces off"]
  expect tab.texts(css(".cost"))[1..]
    == ["9.2 min, about 19.05 pieces off", "42.5 min, about 4.8 pieces off"]
}

test "the rule names a tie, and a method that never wins" {
  tab = open_tab("/")
  tab.type("Rough quantity", "60")
  expect tab.texts(css(".scope"))
    == ["For any bin of about 60 pieces, all loose, go by the unit value."]
  expect tab.texts(css(".range")) == ["$0.001 to $10,000.00", "Nowhere on the ruler"]
  expect tab.texts(css(".way"))
    == ["Tie: count every piece or trust sealed packs", "Weigh against a sample"]

  // 25 × 0.8 s + 300 s + 40 s is 360 s, and 0.2% of 25 + 0.8% of 35 is 0.33.
  expect tab.texts(css(".unused small")) == ["6.0 min, about 0.33 pieces off"]
}

test "values can be tried without losing the bin's own" {
  tab = open_tab("/")
  tab.click("Try $0.157")
  tab.press_in("Ruler of unit values", "right")
  expect tab.value("Unit value") == "0.20"
  tab.click("Back to $0.04")
  expect tab.value("Unit value") == "0.04" and tab.texts(css(".cursor")) == ["This bin $0.04"]
}

test "keeping a tried value, or typing another, makes it the bin's own" {
  tab = open_tab("/")
  tab.click("Try $2.431")
  tab.click("Keep $2.431")
  expect tab.texts(css(".cursor")) == ["This bin $2.431"]
  tab.click("Try $0.157")
  tab.type("Unit value", "7")
  expect tab.texts(css(".cursor")) == ["This bin $7.00"]
}

test "a typo doesn't turn a tried value into the bin's own" {
  tab = open_tab("/")
  tab.click("Try $2.431")
  tab.type("Unit value", "2.431x")
  tab.press("enter")
  expect tab.texts(css(".cursor")) == ["This bin $0.04"]
}

test "typing any price in the rule gives the winner beside it" (
  bin: Bin,
  weights: Weights,
  assumptions: Assumptions,
) {
  set_time_limit(120s)
  board = board_of(samples_with(bin), weights, assumptions)
  tab = open_board(board)

  (ways, ranges) = (tab.texts(css(".way")), tab.texts(css(".range")))
  for i, range in ranges {
    for word in range.words() {
      if not word.starts_with("$") { continue }
      tab.type(role(:field, "Unit value"), word)
      expect tab.texts(css(".verdict")) == [ways[i]]
    }
  }

  // A rule that left out a band, or part of one, would pass that too.
  bands = find_bands(board.contest(bin))
  for i, band in bands {
    ends = if band.from == band.to { "{band.from}" } else { "{band.from} {band.to}" }
    expect figures_in(ranges[i]) == figures_in(ends)
  }

  unused = Method.all.filter(method => bands.all(band => not band.winners.has(method)))
  expect tab.texts(css(".unused .way")) == unused.map(method => "{method.title}")
}
