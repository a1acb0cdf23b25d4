import test_tabs { css, role }
import ./helpers { long_aisle, open_board }

with test_tabs

test "a bin is found by its location, its item or both" {
  tab = open_board(long_aisle(12))
  for (query, found) in [
    ("a-1", "A-1 Part 1, A-10 Part 10, A-11 Part 11"),
    ("PART 7", "A-7 Part 7"),
    ("nails", ""),
  ] {
    tab.type("Find a bin", query)
    expect tab.texts(css("[role=option]")).join(", ") == found
  }

  tab.type("Find a bin", "part a-9")
  tab.press("enter")
  expect tab.value(role(:field, "Location")) == "A-9" and tab.value("Find a bin") == ""
}
