import test_tabs { BrowserTab, css, wait }
import ./board { Hours }
import ./helpers { long_aisle, open_board, totals_on }
import ./numbers

with test_tabs

const size = most_planned_at_once + 1

fn shows_plan_for(tab: BrowserTab, hours: Hours) -> Bool {
  var aisle = long_aisle(size)
  aisle.hours = hours
  expected = Plan(aisle)
  totals_on(tab).last() == numbers.two_decimals(expected.totals.score)
    and tab.texts(css(".crew .method")) == expected.jobs.map(job => job.method)
    and not tab.is_visible("Updating the plan…")
}

test "a long aisle's plan follows the last entry within a second, and says so until then" {
  tab = open_board(long_aisle(size))
  tab.type("Hours available", "9")

  // The next entry comes before, during or after the worker's job.
  wait(each(0ms, 105ms, 1s))
  tab.type("Hours available", "5")
  expect tab.is_visible("Updating the plan…")
  wait(1s)
  expect shows_plan_for(tab, 5) and not shows_plan_for(tab, 9)
}

test "a plan that's still on its way is finished before it's printed" {
  tab = open_board(long_aisle(size))
  is_by_button = each(true, false)
  for hours in [5, 9] {
    tab.type("Hours available", "{hours}")
    expect tab.is_visible("Updating the plan…")
    if is_by_button { tab.click("Print the sheets") } else { tab.set_printing(true) }
    expect shows_plan_for(tab, Hours(hours))
    tab.set_printing(false)
  }
}
