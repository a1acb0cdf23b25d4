import test_tabs { css, open_tab }

with test_tabs

test "the washers' ruler shows two marks, and typing either side of one gives its winner" {
  tab = open_tab("/")
  expect tab.texts(css(".band")) == ["Trust packs", "Weigh", "Count all"]
  expect tab.texts(css(".numbered"))
    == ["0.1¢", "1¢", "10¢", "$1", "$10", "$100", "$1,000", "$10,000"]
  for (value, method) in [
    ("0.156", "trust"), ("0.157", "weigh"), ("2.422", "weigh"), ("2.423", "count"),
  ] {
    tab.type("Unit value", value)
    expect tab.texts(css("[data-method={method}] .stamp")) == ["Count this way"]
    expect tab.texts(css(".mark")) == ["Weigh from $0.157", "Count all from $2.423"]
  }
}

test "with money ignored, there are no marks" {
  tab = open_tab("/")
  tab.type("Weight of money at risk", "0")
  expect tab.count(css(".mark")) == 0 and tab.texts(css(".band")) == ["Trust packs"]
  expect tab.is_visible("The result is the same all along this ruler.")
}

// Of 410 sealed pieces, weighing risks 3.2 and trusting 8.2. A pack is weighted as a dollar, so the
// one that weighing opens is worth those 5 pieces at exactly $0.20.
test "a mark where two scores are equal is called a tie" {
  tab = open_tab("/")
  tab.type("Rough quantity", "410")
  tab.type("Pack size", "41")
  tab.type("Still sealed", "100")
  tab.type("Weight of minutes spent", "0")
  tab.type("Weight of packs opened", "5")
  expect tab.texts(css(".mark")) == ["Tie at $0.20", "Count all from $3.914"]

  tab.type("Unit value", "0.20")
  expect tab.texts(css(".stamp")) == ["Tie", "Tie"]
  tab.type("Unit value", "0.201")
  expect tab.texts(css("[data-method=weigh] .stamp")) == ["Count this way"]
}

test "the arrow keys step across a mark" {
  tab = open_tab("/")
  tab.type("Unit value", "0.1")
  for expected in ["0.156", "0.157", "0.20"] {
    tab.press_in("Ruler of unit values", "right")
    expect tab.value("Unit value") == expected
  }

  tab.press("left")
  expect tab.texts(css(".cursor")) == ["Trying $0.157"]
}

test "marks are drawn to scale, and a drag sets the value under the pointer" {
  set_time_limit(120s)
  tab = open_tab("/")
  tab.resize(1280, 1100)
  wood = tab.bounding_box(css(".wood"))

  // $0.157 is 2.196 of the ruler's 7 powers of ten from its left end.
  expect (tab.bounding_box(css(".mark.tall")).x - (wood.x + wood.width * 2.196 / 7.0)).abs() < 2.0

  // The half-typed value mustn't come back when the drag is over.
  tab.type("Unit value", "0.0")
  for (decade, expected) in [(3.0, "1.00"), (5.0, "100.00"), (7.3, "10,000.00")] {
    tab.point_at(css(".wood"), wood.width * decade / 7.0 + 1.0, 20.0)
    if decade == 3.0 { tab.pointer_down() }
    expect tab.value("Unit value") == expected
  }

  tab.pointer_up()
  expect tab.texts(css(".cursor")) == ["Trying $10,000.00"]
}

test "the bands and the cursor are drawn to scale" {
  tab = open_tab("/")
  tab.resize(1280, 1100)
  tab.click("Try $0.156")
  wood = tab.bounding_box(css(".wood"))
  weigh = tab.bounding_box(css(".stripe[data-method=weigh]"))
  frame = tab.bounding_box(css(".cursor"))

  // These are the powers of ten from $0.001 up to $0.157, $2.423 and $0.156.
  for (x, decades) in [
    (weigh.x, 2.196),
    (weigh.x + weigh.width, 3.384),
    (frame.x + frame.width / 2.0, 2.193),
  ] {
    expect (x - (wood.x + wood.width * decades / 7.0)).abs() < 2.0
  }
}
