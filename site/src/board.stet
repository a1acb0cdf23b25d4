// All that the page saves: a sheet for each bin, and the weights, assumptions and hours.
import json { Json }
import ./assumptions { Assumptions, Hundredths }
import ./bin { Bin, UnitValue }
import ./estimates { Estimates }
import ./samples
import ./scores { Contest, Weights }

pub data Sheet { key id: Int, bin: Bin }

pub type Hours = Hundredths where 0.01 <= it <= 200

pub type Board {
  pub readonly sheets: List<Sheet>,
  pub weights: Weights = Weights {},
  pub assumptions: Assumptions = Assumptions {},
  pub hours: Hours? = none,
  next_id: Int,
}
  // There's always a sheet to show.
  claim @sheets.size > 0

  // The ids go up, so no two sheets share one, and nor will the next sheet that's added.
  claim every at in 1..@sheets.size { @sheets[at - 1].id < @sheets[at].id }
  claim every sheet in @sheets { sheet.id < @next_id }

pub Board is Json {
  is_saved = true
  version = 2

  // The first version could save two sheets under one id. Numbering them afresh keeps both.
  fn upgrade(take old: BoardV1) -> Board {
    if old.sheets.is_empty() { return Board() }

    _ = old.next_id
    sheets = List.filled_by(old.sheets.size, id => Sheet { id, bin: old.sheets[id].bin })
    Board { sheets, weights: old.weights, assumptions: old.assumptions, next_id: old.sheets.size }
  }
}

data BoardV1 {
  sheets: List<Sheet>,
  weights: Weights = Weights {},
  assumptions: Assumptions = Assumptions {},
  next_id: Int,
}

pub BoardV1 is Json

pub fn Board.new() -> Board {
  sheets = List.filled_by(samples.all.size, id => Sheet { id, bin: samples.all[id] })
  Board { sheets, next_id: samples.all.size }
}

pub fn Board.contest(self, bin: Bin) -> Contest {
  claim result.estimates == Estimates(bin, @assumptions) and result.weights == @weights

  Contest { estimates: Estimates(bin, @assumptions), weights: @weights }
}

// Entering another unit value leaves the contest as it was, so the ruler's marks stay where they
// are.
pub proof fn repricing_moves_no_mark(board: Board, bin: Bin, unit_value: UnitValue) {
  claim board.contest(Bin { ..bin, unit_value }) == board.contest(bin)
}

// Falls back on the first, since another tab may have removed the one that's asked for.
pub fn Board.sheet_or_first(self, id: Int) -> Sheet {
  claim @sheets.has(result)
  claim every sheet in @sheets {
    if sheet.id == id { result == sheet }
  }

  @sheets.first_where(sheet => sheet.id == id) else @sheets[0]
}

// Returns the new sheet's id.
pub fn Board.add(edit self, bin: Bin) -> Int {
  claim @sheets == old @sheets + [Sheet { id: result, bin }]
  claim result == old @next_id and keeps_the_rest(self, old self)

  @sheets.push(Sheet { id: @next_id, bin })
  @next_id += 1
  @next_id - 1
}

pub fn Board.set_bin(edit self, id: Int, bin: Bin) {
  claim @sheets
    == (old @sheets).map(sheet => if sheet.id == id { Sheet { id, bin } } else { sheet })
  claim keeps_the_rest(self, old self)

  at = @sheets.find_where(sheet => sheet.id == id) else return
  @sheets[at].bin = bin
}

pub fn Board.remove(edit self, id: Int) {
  claim if old @sheets.size > 1 { @sheets == (old @sheets).filter(sheet => sheet.id != id) }
  claim if old @sheets.size == 1 { @sheets == old @sheets }
  claim keeps_the_rest(self, old self)

  at = @sheets.find_where(sheet => sheet.id == id) else return
  if @sheets.size > 1 { _ = @sheets.remove(at) }
}

pub fn Board.replace_all(edit self, bins: [Bin]) {
  require bins.size > 0
  claim @sheets.map(sheet => sheet.bin) == bins and keeps_the_rest(self, old self)

  first_id = @next_id
  @sheets = List.filled_by(bins.size, at => Sheet { id: first_id + at, bin: bins[at] })
  @next_id += bins.size
}

// Puts a removed sheet back where it was, since the ids give the order, and returns its id. If the
// browser's data was cleared meanwhile, another bin may have that id, and this one then goes last.
pub fn Board.restore(edit self, removed: Sheet) -> Int {
  spec is_back_already = (old @sheets).has(removed)
  spec restored = Sheet { id: result, bin: removed.bin }

  // Whatever has happened to the board meanwhile, she gets her bin back and loses no other.
  claim @sheets.has(restored)
  claim every sheet in old @sheets { @sheets.has(sheet) }

  claim if is_back_already { identical(self, old self) }
  claim if not is_back_already { is_permutation(@sheets, old @sheets + [restored]) }
  claim keeps_the_rest(self, old self)

  if @sheets.has(removed) { return removed.id }
  if @sheets.any(sheet => sheet.id == removed.id) { return @add(removed.bin) }

  @sheets.push(removed)
  @sheets.sort_by(sheet => sheet.id)
  @next_id = max(@next_id, removed.id + 1)
  removed.id
}

// A change to one sheet leaves what they all share alone, and frees no id for another bin to take.
pub spec fn keeps_the_rest(after: Board, before: Board) -> Bool {
  after.weights == before.weights
    and after.assumptions == before.assumptions
    and after.hours == before.hours
    and after.next_id >= before.next_id
}

// Undo gives back the same sheets, in the same order.
pub proof fn undo_loses_nothing(board: Board, id: Int) {
  spec removed = board.sheet_or_first(id)
  claim undone(board, removed).sheets == board.sheets

  // They're the same sheets, and there's only one way to order them by id.
  spec at = board.sheets.find_where(sheet => sheet.id == removed.id) else 0
  prove board.sheets[at] == removed
  prove is_permutation(board.sheets.without(at) + [removed], board.sheets)
  prove is_permutation(undone(board, removed).sheets, board.sheets)
  permutation_sorted(undone(board, removed).sheets, board.sheets, (a, b) => a.id < b.id)
}

spec fn undone(board: Board, sheet: Sheet) -> Board {
  var changed = board
  changed.remove(sheet.id)
  _ = changed.restore(sheet)
  changed
}
