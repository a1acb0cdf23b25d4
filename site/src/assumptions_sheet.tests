import test_tabs { css, open_tab, role }
import ./helpers { board_of, open_board }
import ./samples

with test_tabs

test "every assumption reaches the workings and the scores" {
  tab = open_tab("/")
  tab.type("Time to count a piece", "1.5")
  tab.type("Time to open and reseal a pack", "20")
  tab.type("Error in a hand count", "0.5")
  tab.type("Time to set up the scale", "100")
  tab.type("Time to weigh a load", "15")
  tab.type("Size of a load", "1000")
  tab.type("Size of the sample", "40")
  tab.type("Error with that sample", "1")
  tab.type("Time to tally a pack", "10")
  tab.type("Error in a pack's label", "3")
  expect tab.texts(css(".workings small")) == [
    "2,400 × 1.5 s + 21 × 20 s → 67.0 min",
    "2,400 × 0.5% → 12.0 pieces",
    "40 × 1.5 s + 1 × 20 s + 1 × 100 s + 3 × 15 s → 3.8 min",
    "40 × 0.5% + 2,360 × 1% → 23.8 pieces",
    "300 × 1.5 s + 21 × 10 s → 11.0 min",
    "300 × 0.5% + 2,100 × 3% → 64.5 pieces",
  ]
  expect tab.texts(css(".score")) == ["312.40", "21.96", "56.90"]
}

test "restoring the defaults moves the marks back, and can be undone" {
  tab = open_tab("/")
  expect tab.is_disabled("Restore defaults")
  tab.type("Error in a pack's label", "0")
  expect tab.texts(css(".band")) == ["Trust packs"]
  tab.click("Restore defaults")
  expect tab.value("Error in a pack's label") == "2" and tab.count(css(".mark")) == 2
  tab.click("Undo")
  expect tab.value("Error in a pack's label") == "0"
}

test "Undo keeps an assumption that was typed after the defaults were restored" {
  tab = open_tab("/")
  tab.type("Error in a pack's label", "5")
  tab.click("Restore defaults")
  tab.type("Time to count a piece", "1.7")
  tab.click("Undo")
  expect tab.value("Error in a pack's label") == "5"
  expect tab.value("Time to count a piece") == "1.7"
}

const labels: List<Text> = [
  "Time to count a piece",
  "Time to open and reseal a pack",
  "Error in a hand count",
  "Time to set up the scale",
  "Time to weigh a load",
  "Size of a load",
  "Size of the sample",
  "Error with that sample",
  "Time to tally a pack",
  "Error in a pack's label",
]

// Every field accepts these numbers.
type Entry { line: Int where 0 <= it < 10, number: Int where 1 <= it <= 100, is_in_other_tab: Bool }
type Entries = List<Entry> where it.size <= 3

test "Undo brings back each assumption, except those that either tab has changed since" (
  hers: Assumptions,
  entries: Entries,
) {
  set_time_limit(120s)
  if hers == Assumptions {} { return }
  (tab, other_tab) = (open_board(board_of(samples.all, assumptions: hers)), open_tab("/"))
  before = labels.map(label => tab.value(label))
  tab.click("Restore defaults")
  defaults = labels.map(label => tab.value(label))

  var expected = copy before
  for entry in entries {
    (line, text) = (entry.line, "{entry.number}")
    typist = if entry.is_in_other_tab { other_tab } else { tab }
    typist.type(labels[line], text)
    expected[line] = if text == defaults[line] { before[line] } else { text }
  }

  tab.click("Undo")
  expect labels.map(label => tab.value(label)) == expected
}

test "a load of 100,000 pieces is shown in full" {
  tab = open_tab("/")
  tab.type("Size of a load", "100000")
  tab.press("enter")
  expect not tab.overflows_horizontally(role(:field, "Size of a load"))
}
