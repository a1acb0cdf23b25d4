import test_tabs { css, open_tab }

with test_tabs

test "an entry is left as it's typed, and tidied afterward" {
  tab = open_tab("/")
  tab.type("Unit value", "$.5")
  expect tab.value("Unit value") == "$.5"
  tab.type("Rough quantity", "12000")
  tab.press("enter")
  expect tab.value("Unit value") == "0.50" and tab.value("Rough quantity") == "12,000"
}

test "a field that's rubbed out and left goes back to what it held, and says so" {
  tab = open_tab("/")
  for text in ["240", "24", "2", ""] { tab.type("Rough quantity", text) }
  expect tab.texts(css(".problem"))
    == ["Enter a whole number from 1 to 10,000,000. Still using 2,400."]

  tab.focus("Pack size")
  expect tab.value("Rough quantity") == "2,400" and tab.count(css(".problem")) == 0
  expect tab.has_text(css(".toast"), "Rough quantity is still 2,400.")
}

test "a mistake can be put right without leaving the field" {
  tab = open_tab("/")
  tab.type("Pack size", "0")
  expect tab.attribute("Pack size", "aria-invalid") == "true"
  tab.type("Pack size", "50")
  tab.press("enter")
  expect tab.value("Pack size") == "50" and tab.count(css(".problem, .toast")) == 0
}
