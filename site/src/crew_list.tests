import test_tabs { css, open_tab, role }
import ./assumptions { Assumptions, Percent, Seconds }
import ./bin { Bin }
import ./helpers { board_of, open_board, stamped }
import ./samples { bearings }
import ./scores { Weights }
import ./walking

with test_tabs

test "the list gives each bin's method and work" {
  tab = open_tab("/")
  expect tab.texts(css(".crew .method")) == [
    "Trust sealed packs",
    "Weigh against a sample",
    "Count every piece",
    "Trust sealed packs",
    "Tie: count every piece or trust sealed packs",
  ]
  expect tab.texts(css(".crew .steps")) == [
    "Tally 21 sealed packs. Count 300 pieces by hand.",
    "Open 1 pack. Count 25 pieces by hand. Weigh the rest in 13 loads.",
    "Open 15 packs. Count 180 pieces by hand.",
    "Tally 78 sealed packs. Count 500 pieces by hand.",
    "Count 60 pieces by hand.",
  ]
}

test "a value that's only tried doesn't change the crew's orders" {
  tab = open_tab("/")
  tab.click("Try $2.431")
  expect tab.texts(css(".crew .method")).first() == "Trust sealed packs"
  tab.click("Keep $2.431")
  expect tab.texts(css(".crew .method")).first() == "Count every piece"
  expect tab.texts(css(".crew .stock")).first() == "About 2,400 at $2.431"
}

test "the weights apply to bins that aren't open" {
  tab = open_tab("/")
  tab.type("Weight of money at risk", "0")
  expect tab.texts(css(".crew .method"))[2] == "Trust sealed packs"
}

test "sorting the list keeps each bin beside its method" {
  tab = open_tab("/")
  tab.click(role(:button, "Bin"))
  expect tab.texts(css(".crew .item, .crew .method"))[..6] == [
    "Ball bearings",
    "Count every piece",
    "Cable ties",
    "Trust sealed packs",
    "Flange nuts",
    "Weigh against a sample",
  ]
}

test "a tie between different work gives the crew both choices" {
  tab = open_tab("/")
  tab.type("Weight of minutes spent", "0")
  tab.type("Weight of packs opened", "0")
  tab.type("Error in a pack's label", "0.2")
  expect tab.texts(css(".crew .method")).first() == "Tie: count every piece or trust sealed packs"
  expect tab.texts(css(".crew .steps")).first()
    == "Open 21 packs. Count 2,400 pieces by hand."
      + " Or: Tally 21 sealed packs. Count 300 pieces by hand."
}

test "after the assumptions change, each row agrees with the stamp on that bin's own sheet" (
  first: Bin,
  second: Bin,
  weights: Weights,
  assumptions: Assumptions,
  seconds_per_piece: Seconds,
  pack_error: Percent,
) {
  set_time_limit(120s)
  board = board_of([first, second, bearings], weights, assumptions)
  tab = open_board(board)
  tab.type(role(:field, "Time to count a piece"), "{seconds_per_piece}")
  tab.type(role(:field, "Error in a pack's label"), "{pack_error}")

  (orders, steps) = (tab.texts(css(".crew .method")), tab.texts(css(".crew .steps")))
  expect orders.size == 3
  for row, order in orders {
    place = board.sheets.find(walking.in_order(board.sheets)[row]) else panic("it's on the board")
    tab.click(css("[role=tab]:nth-child({place + 1})"))
    winners = stamped(tab)
    titles = winners.map(method => method.title).join(" or ")
    expect order == if winners.size > 1 { "Tie: {titles.lower_ascii()}" } else { titles }

    columns = tab.texts(css(".instructions"))
    choices = steps[row].split_text(" Or: ").list()
    expect winners.all(method => choices.count(choice => choice == columns[Int(method)]) == 1)
    expect choices.all(choice => winners.any(method => choice == columns[Int(method)]))
  }
}

test "the list starts in walking order, and its Location column sorts that way" {
  tab = open_tab("/")
  for (name, location) in [("M6 washers", "A-10"), ("Cable ties", " a-2"), ("Odd springs", "A-9")] {
    tab.click(role(:tab, name))
    tab.type(role(:field, "Location"), location)
  }

  tab.click("New bin")
  tab.reload()
  walk: List<Text> = [
    "Cable ties", "Odd springs", "M6 washers", "Flange nuts", "Ball bearings", "Unnamed bin",
  ]
  expect tab.texts(css(".crew .item")) == walk
  expect tab.texts(css(".crew .location"))[..3] == ["a-2", "A-9", "A-10"]
  tab.click(role(:button, "Bin"))
  tab.click(role(:button, "Location"))
  expect tab.texts(css(".crew .item")) == walk
}
