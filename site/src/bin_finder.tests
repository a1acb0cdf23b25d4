import test_tabs { css, open_tab, role }
import ./helpers { long_aisle, open_board, paste_in }

with test_tabs

test "a bin is found by its location, its item or both" {
  tab = open_board(long_aisle(12))
  for (query, found) in [
    ("a-1", "A-1 Part 1, A-10 Part 10, A-11 Part 11"),
    ("PART 7", "A-7 Part 7"),
    ("nails", ""),
  ] {
    tab.type("Find a bin", query)
    expect tab.texts(css("[role=option]")).join(", ") == found
  }

  tab.type("Find a bin", "part a-9")
  tab.press("enter")
  expect tab.value(role(:field, "Location")) == "A-9" and tab.value("Find a bin") == ""
}

test "of more than 100 matches, the first 100 in walking order are listed" {
  set_time_limit(120s)
  tab = open_tab("/")
  lines = List.filled_by(120, at => "A-{120 - at}|Pins|500|0.10|50|80")
  paste_in(tab, lines.join("\n"), "Replace all bins")
  tab.type("Find a bin", "pins")
  expect tab.is_visible("The first 100 of 120")
  expect tab.texts(css("[role=option]")) == List.filled_by(100, at => "A-{at + 1} Pins")
}
