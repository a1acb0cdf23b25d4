// Slips of the hand, which mustn't change what's saved.
import test_tabs { BrowserTab, becomes_true, css, open_blank_tab, open_tab, role }
import ./helpers { paste_in, sample_totals, totals_on }

with test_tabs

fn open_touch_screen(width: Int, height: Int) -> BrowserTab {
  tab = open_blank_tab()
  tab.add_touch_screen()
  tab.resize(width, height)
  tab.visit("/")
  tab
}

fn weights_on(tab: BrowserTab) -> List<Text> { tab.texts(css(".weight b")) }

fn scrolled_by(tab: BrowserTab) -> F64 { -tab.bounding_box(css("html")).y }

test "a swipe up from a weight's slider only scrolls, and a tap there sets the weight" {
  set_time_limit(120s)
  (width, height) = each((768, 1024), (390, 844))
  tab = open_touch_screen(width, height)
  slider = "Weight of money at risk"
  tab.finger_down(slider, 9.0, 12.0)
  before = scrolled_by(tab)
  tab.finger_move(slider, 9.0, -238.0)
  tab.finger_up()
  expect becomes_true(1s, () => scrolled_by(tab) > before)
  expect weights_on(tab) == ["4", "5", "2"] and totals_on(tab) == sample_totals
  tab.reload()
  expect weights_on(tab) == ["4", "5", "2"] and totals_on(tab) == sample_totals

  tab.finger_down(slider, 9.0, 12.0)
  tab.finger_up()
  expect weights_on(tab) == ["4", "0", "2"] and totals_on(tab) == ["32.1", "$61.16", "0", "128.40"]
}

const sliders: List<Text> = [
  "Weight of minutes spent",
  "Weight of money at risk",
  "Weight of packs opened",
  "Ruler of unit values",
]

// What's saved, what's being tried, and where each slider's thumb is.
fn settings_on(tab: BrowserTab) -> List<Text> {
  expect tab.count(css("[type=range]")) == sliders.size
  thumbs = sliders.map(slider => tab.value(slider))
  thumbs + weights_on(tab) + tab.texts(css(".cursor")) + [tab.stored(:unsent, "board") else ""]
}

test "a swipe that scrolls changes nothing at any moment, on any slider and at any slant" {
  set_time_limit(120s)
  (slider, is_trying) = (sliders[each(0..sliders.size)], each(false, true))
  tab = open_touch_screen(768, 1800)
  if is_trying { tab.click("Try $2.431") }
  before = settings_on(tab)
  width = tab.bounding_box(slider).width

  // Each has its share of the way along, and how far it goes across and down.
  for (start, across, down) in [(0.03, 0.0, -120.0), (0.5, 115.0, -120.0), (0.97, -60.0, 120.0)] {
    x = (start * width).round()
    tab.finger_down(slider, x, 12.0)
    expect settings_on(tab) == before
    top = scrolled_by(tab)
    tab.finger_move(slider, x + across, 12.0 + down)
    expect becomes_true(1s, () => scrolled_by(tab) != top) and settings_on(tab) == before
    tab.finger_up()
    expect settings_on(tab) == before
  }
}

test "a sideways drag moves a weight as it goes, and the arrow keys still work after a swipe" {
  set_time_limit(120s)
  tab = open_touch_screen(768, 1024)
  slider = "Weight of packs opened"
  width = tab.bounding_box(slider).width
  tab.finger_down(slider, 0.2 * width, 12.0)
  tab.finger_move(slider, 0.7 * width, 30.0)
  expect weights_on(tab) == ["4", "5", "7"]
  tab.finger_move(slider, 0.9 * width, -100.0)
  tab.finger_up()
  expect weights_on(tab) == ["4", "5", "9"]

  tab.finger_down(slider, 9.0, 12.0)
  tab.finger_move(slider, 9.0, -100.0)
  tab.finger_up()
  tab.press_in(slider, "left")
  expect weights_on(tab) == ["4", "5", "8"]
}

test "a tap or a sideways drag on the ruler tries the value under the finger" {
  set_time_limit(120s)
  tab = open_touch_screen(768, 1024)
  decade = tab.bounding_box(css(".wood")).width / 7.0
  tab.finger_down(css(".wood"), 3.0 * decade + 1.0, 20.0)
  tab.finger_up()
  expect tab.texts(css(".cursor")) == ["Trying $1.00"]

  tab.finger_down(css(".wood"), 4.0 * decade, 20.0)
  tab.finger_move(css(".wood"), 5.0 * decade + 1.0, 20.0)
  expect tab.texts(css(".cursor")) == ["Trying $100.00"]
  tab.finger_up()
  expect tab.texts(css(".cursor")) == ["Trying $100.00"]
}

test "a double click on the crew list opens that bin, and changes no weight" {
  set_time_limit(120s)
  name = each("Flange nuts", "M6 washers")
  tab = open_tab("/")
  tab.resize(1366, 768)
  tab.scroll_by(css("h1"), 0.0, 10_000.0)
  tab.double_click(role(:button, name))
  expect tab.value("Item") == name
  expect weights_on(tab) == ["4", "5", "2"] and totals_on(tab) == sample_totals
}

test "a double click on a button of the paste dialog does what one click does" {
  set_time_limit(120s)
  (button, notices) = each(
    ("Add and update", "Added 0 bins, updated 1 and removed 0. Undo ×"),
    ("Replace all bins", "Added 1 bin, updated 0 and removed 5. Undo ×"),
    ("Cancel", ""),
  )

  tab = open_tab("/")
  tab.resize(768, 1024)
  tab.click("Paste a stock list")
  tab.type("Stock list", "\tM6 washers\t2400\t0.04\t100\t90")
  tab.double_click(button)
  expect tab.texts(css(".toast")).join(" ") == notices and tab.count(role(:dialog)) == 0
  expect weights_on(tab) == ["4", "5", "2"]
}

// Only Chromium can undo typing, and setting its reduced motion keeps a test there.
fn open_laptop() -> BrowserTab {
  tab = open_tab("/")
  tab.set_reduced_motion(true)
  tab.resize(1366, 768)
  tab
}

fn retype(tab: BrowserTab, box: Str, keys: [Str]) {
  tab.press_in(box, "ctrl+a")
  for key in keys { tab.press(key) }
}

test "Ctrl+Z after a paste changes nothing, and still undoes typing in the box with the cursor" {
  set_time_limit(120s)
  tab = open_laptop()
  retype(tab, "Time to set up the scale", ["1", "2", "0", "enter"])
  paste_in(tab, "|M6 washers|24000|0.04|100|90", "Add and update")
  for is_in_a_box in [false, true] {
    if is_in_a_box { tab.click(role(:field, "Pack size")) }
    for _ in 0..3 {
      tab.press("ctrl+z")
      expect tab.value("Time to set up the scale") == "120"
      expect tab.value("Rough quantity") == "24,000"
      expect totals_on(tab) == ["67.7", "$24.11", "17", "425.36"]
    }
  }

  retype(tab, "Pack size", ["5"])
  expect tab.value("Pack size") == "5"
  tab.press("ctrl+z")
  expect tab.value("Pack size") == "100" and totals_on(tab) == ["67.7", "$24.11", "17", "425.36"]
  tab.press("ctrl+shift+z")
  expect tab.value("Pack size") == "5"
}

// There's one of each kind, from each part of the page.
const boxes: List<Text> = [
  "Find a bin",
  "Location",
  "Item",
  "Rough quantity",
  "Time to count a piece",
  "Hours available",
]

fn entries_on(tab: BrowserTab) -> List<Text> { boxes.map(box => tab.value(role(:field, box))) }

test "the keys for undo and redo change only the box with the cursor, wherever that is" {
  set_time_limit(120s)
  tab = open_laptop()
  untyped = entries_on(tab)
  for box in boxes { retype(tab, role(:field, box), ["1", "2"]) }
  typed = entries_on(tab)

  // The latest typing comes first, so that the browser has something to undo in each box, and then
  // something to redo.
  for (order, keys, outcome) in [
    (boxes.reversed(), ["ctrl+z", "ctrl+z", "ctrl+z"], untyped),
    (boxes, ["ctrl+shift+z", "ctrl+y", "ctrl+y"], typed),
  ] {
    for box in order {
      var expected = entries_on(tab)
      for elsewhere in ["New bin", "Weight of packs opened", css("#count-sheet"), "Pack size"] {
        tab.press_in(elsewhere, keys[0])
        expect entries_on(tab) == expected
      }

      for key in keys { tab.press_in(role(:field, box), key) }
      expected[boxes.find(box) else panic("it's one of them")] = tab.value(role(:field, box))
      expect entries_on(tab) == expected
    }

    expect entries_on(tab) == outcome
  }
}
