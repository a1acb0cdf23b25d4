// What the tests share.
import json
import test_tabs { BrowserTab, css, open_tab }
import ./assumptions { Assumptions }
import ./bin { Bin, Dollars }
import ./board { Board, Hours }
import ./methods { Method }
import ./samples
import ./scores { Figure, Weights }

// A board with just these bins.
pub fn board_of(
  bins: [Bin],
  weights: Weights = Weights {},
  assumptions: Assumptions = Assumptions {},
  hours: Hours? = none,
) -> Board {
  var board = Board()
  board.replace_all(bins)
  (board.weights, board.assumptions, board.hours) = (weights, assumptions, hours)
  board
}

// The samples, with this bin in place of the first, which is the one that opens.
pub fn samples_with(bin: Bin) -> List<Bin> { [bin] + samples.all[1..] }

// Opens the page on a saved board, which is much quicker than typing it in.
pub fn open_board(board: Board) -> BrowserTab {
  tab = open_tab("/")
  tab.store(:unsent, "board", json.encode(board))
  tab
}

// Returns each number in a text such as "1,200.5 pieces off at $0.04".
pub fn figures_in(text: Str) -> List<Figure> {
  bare = text.replace(",", "").replace("$", "").replace("%", "")
  bare.words().list().filter_map(word => Figure.read(word))
}

// Rounds as the page should, by std's arithmetic and not by the page's own.
pub fn to_places(figure: Figure, decimals: Int) -> Figure {
  figure.round(decimals, :half_up) else panic("the figure is too large to round")
}

pub fn to_hundredth(figure: Figure) -> Figure { to_places(figure, 2) }

// The fewest decimals at which as many of these scores read as the lowest as really are.
pub fn decimals_needed(scores: [Figure]) -> Int {
  lowest = scores.min() else panic("there are no scores")
  [2, 3, 4, 5, 6].first_where(decimals => {
    scores.count(it => to_places(it, decimals) == to_places(lowest, decimals))
      == scores.count(it => it == lowest)
  }) else panic("six decimals are exact")
}

// The methods whose columns have a stamp on the open sheet.
pub fn stamped(tab: BrowserTab) -> List<Method> {
  Method.all.filter(method => tab.is_visible(css("[data-method={method.name}] .stamp")))
}

// The crew list's minutes, money at risk, packs opened and score.
pub fn totals_on(tab: BrowserTab) -> List<Text> { tab.texts(css(".total")) }

// Those totals for the sample bins, with the default weights and assumptions.
pub const sample_totals: List<Text> = ["40.9", "$18.14", "16", "286.31"]

// A `|` in the text stands for a tab.
pub fn paste_in(tab: BrowserTab, text: Str, button: Str) {
  tab.click("Paste a stock list")
  tab.type("Stock list", text.replace("|", "\t"))
  tab.click(button)
}

// Bins of up to 20,000 pieces, from "Part 0" at A-0 onward.
pub fn long_aisle(size: Size) -> Board {
  board_of(List.filled_by(size, at => Bin {
    location: "A-{at}",
    name: "Part {at}",
    quantity: 20_000 - at * 7919 % 19_000,
    unit_value: Dollars.units(1 + at * 613 % 4000),
    pack_size: 250,
    sealed_percent: 100,
  }))
}
