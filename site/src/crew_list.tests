import test_tabs { css, open_tab }

with test_tabs

test "the list gives each bin's method and work" {
  tab = open_tab("/")
  expect tab.texts(css(".crew .method")) == [
    "Trust sealed packs",
    "Weigh against a sample",
    "Count every piece",
    "Trust sealed packs",
    "Tie: count every piece or trust sealed packs",
  ]
  expect tab.texts(css(".crew .steps")) == [
    "Tally 21 sealed packs. Count 300 pieces by hand.",
    "Open 1 pack. Count 25 pieces by hand. Weigh the rest in 13 loads.",
    "Open 15 packs. Count 180 pieces by hand.",
    "Tally 78 sealed packs. Count 500 pieces by hand.",
    "Count 60 pieces by hand.",
  ]
}

test "a value that's only tried doesn't change the crew's orders" {
  tab = open_tab("/")
  tab.click("Try $2.423")
  expect tab.texts(css(".crew .method")).first() == "Trust sealed packs"
  tab.click("Keep $2.423")
  expect tab.texts(css(".crew .method")).first() == "Count every piece"
  expect tab.texts(css(".crew .stock")).first() == "About 2,400 at $2.423"
}

test "the weights apply to bins that aren't open" {
  tab = open_tab("/")
  tab.type("Weight of money at risk", "0")
  expect tab.texts(css(".crew .method"))[2] == "Trust sealed packs"
}
