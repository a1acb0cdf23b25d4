// Puts a stock list on the board.
import ./bin { Bin }
import ./board { Board, Sheet, keeps_the_rest }
import ./change { Change }
import ./stock_list { identity }

pub type Mode = add_and_update | replace_all

// Returns what it did to each bin.
pub fn paste(edit board: Board, text: Str, mode: Mode) -> List<Change> {
  claim if fails { identical(board, old board) }
  claim keeps_the_rest(board, old board)

  bins = stock_list.read(text)
  match mode {
    :add_and_update => add_and_update(edit board, bins)
    :replace_all => replace_all(edit board, bins)
  }
}

fn add_and_update(edit board: Board, bins: [Bin]) -> List<Change> {
  claim spares_the_unnamed(board.sheets, old board.sheets, bins)
    and keeps_the_rest(board, old board)

  // Every line either updates a bin or adds one.
  claim result.size == bins.size and result.count(it => it is :removed(_)) == 0
  claim board.sheets.size == old board.sheets.size + result.count(it => it is :added(_))

  known = board.sheets.map(sheet => identity(sheet.bin.location, sheet.bin.name))
  var added = List<Change>(), updated = List<Change>()
  for bin in bins {
    invariant spares_the_unnamed(board.sheets, old board.sheets, bins)
      and keeps_the_rest(board, old board)

    if known.find(identity(bin.location, bin.name)) is some(at) {
      (id, before) = (board.sheets[at].id, board.sheets[at].bin)
      after = Bin { ..bin, location: before.location, name: before.name }
      board.set_bin(id, after)
      updated.push(:updated(id, before, after))
    } else {
      added.push(:added(Sheet { id: board.add(bin), bin }))
    }
  }

  // Undo follows this order, so if one bin has to stay on the board, it's one that was there first.
  added + updated
}

// Each sheet is in its place, and just as it was, unless a line has its location and item.
spec fn spares_the_unnamed(after: [Sheet], before: [Sheet], lines: [Bin]) -> Bool {
  after.size >= before.size and every at, sheet in before {
    after[at] == sheet or any line in lines {
      identity(line.location, line.name) == identity(sheet.bin.location, sheet.bin.name)
    }
  }
}

fn replace_all(edit board: Board, bins: [Bin]) -> List<Change> {
  claim board.sheets.map(sheet => sheet.bin) == bins and keeps_the_rest(board, old board)
  claim result
    == (old board.sheets).map(sheet => Change.removed(sheet))
      + board.sheets.map(sheet => Change.added(sheet))

  removed = board.sheets.map(sheet => Change.removed(sheet))
  board.replace_all(bins)
  removed + board.sheets.map(sheet => Change.added(sheet))
}
