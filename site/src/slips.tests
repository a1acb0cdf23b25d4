// Slips of the hand, which mustn't change what's saved.
import test_tabs { BrowserTab, css, open_blank_tab }
import ./helpers { totals_on }

with test_tabs

const first_totals: List<Text> = ["40.9", "$18.14", "16", "286.31"]

fn open_touch_screen(width: Int, height: Int) -> BrowserTab {
  tab = open_blank_tab()
  tab.add_touch_screen()
  tab.resize(width, height)
  tab.visit("/")
  tab
}

fn weights_on(tab: BrowserTab) -> List<Text> { tab.texts(css(".weight b")) }

fn scrolled_by(tab: BrowserTab) -> F64 { -tab.bounding_box(css("html")).y }

test "a swipe up from a weight's scale only scrolls, and a tap there sets the weight" {
  set_time_limit(120s)
  (width, height) = each((768, 1024), (390, 844))
  tab = open_touch_screen(width, height)
  scale = "Weight of money at risk"
  tab.finger_down(scale, 9.0, 12.0)
  before = scrolled_by(tab)
  tab.finger_move(scale, 9.0, -238.0)
  tab.finger_up()
  expect scrolled_by(tab) > before + 200.0
  expect weights_on(tab) == ["4", "5", "2"] and totals_on(tab) == first_totals
  tab.reload()
  expect weights_on(tab) == ["4", "5", "2"] and totals_on(tab) == first_totals

  tab.finger_down(scale, 9.0, 12.0)
  tab.finger_up()
  expect weights_on(tab) == ["4", "0", "2"] and totals_on(tab) == ["32.1", "$61.16", "0", "128.40"]
}
