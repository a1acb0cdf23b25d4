import test_tabs { BoundingBox, BrowserTab, css, open_tab, role }
import ./assumptions { Assumptions, Hundredths }
import ./bands { find_bands }
import ./bin { Bin }
import ./board { Board }
import ./estimates { Tenths }
import ./helpers { board_of, open_board, samples_with, stamped }
import ./methods { Method }
import ./samples { washers }
import ./scores { Weights }

with test_tabs

test "the washers' ruler shows two marks, and typing either side of one gives its winner" {
  tab = open_tab("/")
  expect tab.texts(css(".band")) == ["Trust packs", "Weigh", "Count all"]
  expect tab.texts(css(".numbered"))
    == ["0.1¢", "1¢", "10¢", "$1", "$10", "$100", "$1,000", "$10,000"]
  for (value, method) in [
    ("0.156", "trust"), ("0.157", "weigh"), ("2.43", "weigh"), ("2.431", "count"),
  ] {
    tab.type("Unit value", value)
    expect tab.texts(css("[data-method={method}] .stamp")) == ["Count this way"]
    expect tab.texts(css(".mark")) == ["Weigh from $0.157", "Count all from $2.431"]
  }
}

test "with money ignored, there are no marks" {
  tab = open_tab("/")
  tab.type("Weight of money at risk", "0")
  expect tab.count(css(".mark")) == 0 and tab.texts(css(".band")) == ["Trust packs"]
  expect tab.is_visible("The result is the same all along this ruler.")
}

// Of 300 sealed pieces, weighing risks 2.25 and trusting 6. A pack is weighted as $0.60, so the one
// that weighing opens is worth those 3.75 pieces at exactly $0.16.
test "a mark where two scores are equal is called a tie" {
  tab = open_tab("/")
  tab.type("Rough quantity", "300")
  tab.type("Pack size", "30")
  tab.type("Still sealed", "100")
  tab.type("Weight of minutes spent", "0")
  tab.type("Weight of packs opened", "3")
  expect tab.texts(css(".mark")) == ["Tie at $0.16", "Count all from $3.273"]

  tab.type("Unit value", "0.16")
  expect tab.texts(css(".stamp")) == ["Tie", "Tie"]
  tab.type("Unit value", "0.161")
  expect tab.texts(css("[data-method=weigh] .stamp")) == ["Count this way"]
}

test "the arrow keys step across a mark" {
  tab = open_tab("/")
  tab.type("Unit value", "0.1")
  for expected in ["0.156", "0.157", "0.20"] {
    tab.press_in("Ruler of unit values", "right")
    expect tab.value("Unit value") == expected
  }

  tab.press("left")
  expect tab.texts(css(".cursor")) == ["Trying $0.157"]
}

test "marks are drawn to scale, and a drag sets the value under the pointer" {
  set_time_limit(120s)
  tab = open_tab("/")
  tab.resize(1280, 1100)
  wood = tab.bounding_box(css(".wood"))

  // $0.157 is 2.196 of the ruler's 7 powers of ten from its left end.
  expect (tab.bounding_box(css(".mark.tall")).x - (wood.x + wood.width * 2.196 / 7.0)).abs() < 2.0

  // The half-typed value mustn't come back when the drag is over.
  tab.type("Unit value", "0.0")
  for (decade, expected) in [(3.0, "1.00"), (5.0, "100.00"), (7.3, "10,000.00")] {
    tab.point_at(css(".wood"), wood.width * decade / 7.0 + 1.0, 20.0)
    if decade == 3.0 { tab.pointer_down() }
    expect tab.value("Unit value") == expected
  }

  tab.pointer_up()
  expect tab.texts(css(".cursor")) == ["Trying $10,000.00"]
}

test "the bands and the cursor are drawn to scale" {
  tab = open_tab("/")
  tab.resize(1280, 1100)
  tab.click("Try $0.156")
  wood = tab.bounding_box(css(".wood"))
  weigh = tab.bounding_box(css(".stripe[data-method=weigh]"))
  frame = tab.bounding_box(css(".cursor"))

  // These are the powers of ten from $0.001 up to $0.157, $2.431 and $0.156.
  for (x, decades) in [
    (weigh.x, 2.196),
    (weigh.x + weigh.width, 3.384),
    (frame.x + frame.width / 2.0, 2.193),
  ] {
    expect (x - (wood.x + wood.width * decades / 7.0)).abs() < 2.0
  }
}

// Types each end of each band, and compares the stamps with the band's name, stripes and flag. The
// places come from `lay_out`, which is proved.
fn expect_true_ruler(tab: BrowserTab, board: Board) {
  laid_out = ruler_layout.lay_out(find_bands(board.contest(board.sheets[0].bin)))
  wood = tab.bounding_box(css(".wood"))
  (names, boxes) = (tab.texts(css(".band")), tab.bounding_boxes(css(".band")))
  expect names.size == laid_out.size

  var flags = List<Text>()
  for i, stretch in laid_out {
    expect is_at(boxes[i].x, stretch.left, wood)
    expect is_at(boxes[i].x + boxes[i].width, stretch.right, wood)
    stripes = stripes_of(tab, i)
    name = stripes.map(method => ["Count all", "Weigh", "Trust packs"][Int(method)]).join(" / ")
    expect names[i] == if stripes.size > 1 { "Tie: {name}" } else { name }

    for value in [stretch.band.from, stretch.band.to] {
      tab.type(role(:field, "Unit value"), value.text().without_trailing_zeros())
      expect stamped(tab) == stripes
    }

    if not stretch.has_mark { continue }
    lead = if stripes.size == 1 {
      "{name} from"
    } else if stretch.band.from == stretch.band.to {
      "Tie at"
    } else {
      "Tie from"
    }

    flags.push("{lead} {numbers.price(stretch.left)}")
    expect is_at(tab.bounding_boxes(css(".mark"))[flags.size - 1].x + 1.0, stretch.left, wood)
  }

  expect tab.texts(css(".mark")) == flags
  expect tab.count(css(".no-marks")) == Int(laid_out.size == 1)
}

fn stripes_of(tab: BrowserTab, band: Int) -> List<Method> {
  Method.all.filter(
    method => tab.count(css(":nth-child({band + 1} of .band) [data-method={method.name}]")) == 1
  )
}

// Whether `x` is within a pixel of a value's place, on a ruler of 7 powers of ten.
fn is_at(x: F64, value: UnitValue, wood: BoundingBox) -> Bool {
  (x - wood.x - wood.width * (F64(value).log10() + 3.0) / 7.0).abs() < 1.0
}

test "any ruler names the winners that typing gives, in their places" (
  bin: Bin,
  weights: Weights,
  assumptions: Assumptions,
) {
  set_time_limit(120s)
  board = board_of(samples_with(bin), weights, assumptions)
  expect_true_ruler(open_board(board), board)
}

// A method's minutes and pieces at risk. It scores the first, plus the second times the unit value.
type Cost = (Tenths, Tenths)

// Chooses the assumptions that give 1,000 pieces these costs. Half are loose, and every method
// counts those by hand. The other half are in 500 packs.
fn board_costing(count: Cost, weigh: Cost, trust: Cost) -> Board {
  seconds_to_open_pack = Hundredths.units(count.0.units * 600 / 500)
  bin = Bin { ..washers, quantity: 1000, pack_size: 1, sealed_percent: 50 }
  board_of(
    samples_with(bin),
    Weights { minutes: 1, money: 1, packs: 0 },
    Assumptions {
      seconds_per_piece: 0,
      seconds_to_open_pack,
      hand_error: Hundredths.units(count.1.units),
      seconds_to_set_up_scale: Hundredths.units(weigh.0.units * 600) - seconds_to_open_pack,
      seconds_per_load: 0,
      sample_size: 500,
      weighing_error: Hundredths.units(2 * weigh.1.units - count.1.units),
      seconds_to_tally_pack: Hundredths.units(trust.0.units * 600 / 500),
      pack_error: Hundredths.units(2 * trust.1.units - count.1.units),
    },
  )
}

// Generated bins seldom have these: exact ties, ties at the ruler's ends, marks a tenth of a cent
// apart, and two methods that cost the same. The costs are those of counting, weighing and
// trusting.
const rare_rulers: List<(Cost, Cost, Cost, List<Text>)> = [
  ((40, 1), (20, 2), (10, 12), ["Tie at $1.00", "Tie at $20.00"]),
  ((30, 1), (20, 6), (10, 11), ["Tie at $2.00"]),
  ((60, 1), (1.1, 1), (1, 101), ["Tie at $0.001"]),
  ((1010, 1), (10, 1.1), (50, 50), ["Tie at $10,000.00"]),
  ((3009.9, 1), (10, 1.3), (50, 50), ["Count all from $9,999.667"]),
  ((1.5, 1), (1.2, 101), (1, 201), ["Tie at $0.002", "Tie at $0.003"]),
  ((1.8, 1), (1.3, 201), (1, 401), ["Weigh from $0.002", "Count all from $0.003"]),
  ((10, 1), (10, 1), (1, 8), ["Tie from $1.286"]),
  ((10, 1), (10, 1), (1, 10), ["Tie at $1.00"]),
  ((1, 201), (1, 201), (1.2, 101), ["Tie at $0.001", "Tie at $0.002"]),
  ((1, 18), (50, 60), (10, 11), ["Trust packs from $1.286"]),
]

test "a rare ruler is true too, and its flags stay clear of each other and in the window" {
  set_time_limit(120s)
  (count, weigh, trust, flags) = rare_rulers[each(0..rare_rulers.size)]
  board = board_costing(count, weigh, trust)
  tab = open_board(board)
  expect tab.texts(css(".mark")) == flags
  expect_true_ruler(tab, board)

  for width in [1280, 320] {
    tab.resize(width, 800)
    boxes = tab.bounding_boxes(css(".mark span"))
    expect boxes.all(box => box.x >= 0.0 and box.x + box.width <= F64(width))
    expect boxes.size == 1 or not boxes[0].overlaps(boxes[1])
  }
}

// Clicks this many pixels from the ruler's left end.
fn click_ruler(tab: BrowserTab, x: F64) {
  tab.point_at(css(".wood"), x, 50.0)
  tab.pointer_down()
  tab.pointer_up()
}

test "a click across a mark changes the stamp, even if it's beside the cursor" {
  tab = open_tab("/")
  tab.type("Unit value", "0.15")
  click_ruler(tab, tab.bounding_box(css(".mark.tall")).x - tab.bounding_box(css(".wood")).x + 12.0)
  expect stamped(tab) == [:weigh]
}

test "a click just short of a mark isn't rounded up past it" {
  tab = open_board(board_costing((1.8, 1), (1.3, 201), (1, 401)))
  click_ruler(tab, tab.bounding_box(css(".mark.tall")).x - tab.bounding_box(css(".wood")).x - 12.0)
  expect stamped(tab) == [:trust]
}

test "a click at either end of any band stamps the methods that are drawn there" {
  set_time_limit(120s)
  (count, weigh, trust, _) = rare_rulers[each(0..rare_rulers.size)]
  tab = open_board(board_costing(count, weigh, trust))
  tab.resize(each(1280, 390), 2000)
  wood = tab.bounding_box(css(".wood"))
  for i, box in tab.bounding_boxes(css(".band")) {
    if box.width < 6.0 { continue }
    for x in [box.x + 3.0, box.x + box.width - 3.0] {
      click_ruler(tab, x - wood.x)
      expect stamped(tab) == stripes_of(tab, i)
    }
  }
}
