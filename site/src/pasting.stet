// Puts a stock list on the board.
import ./bin { Bin }
import ./board { Board, Sheet, keeps_the_rest }
import ./stock_list { identity }

pub type Mode = add_and_update | replace_all

pub data Update { id: Int, before: Bin, after: Bin }

// What a paste did.
pub data Paste { added: List<Sheet> = [], updated: List<Update> = [], removed: List<Sheet> = [] }

pub fn paste(edit board: Board, text: Str, mode: Mode) -> Paste {
  claim if fails { identical(board, old board) }
  claim keeps_the_rest(board, old board)

  bins = stock_list.read(text)
  match mode {
    :add_and_update => add_and_update(edit board, bins)
    :replace_all => replace_all(edit board, bins)
  }
}

fn add_and_update(edit board: Board, bins: [Bin]) -> Paste {
  claim spares_the_unnamed(board.sheets, old board.sheets, bins)
    and keeps_the_rest(board, old board)

  // Every line either updates a bin or adds one.
  claim result.added.size + result.updated.size == bins.size and result.removed.is_empty()
  claim board.sheets.size == old board.sheets.size + result.added.size

  known = board.sheets.map(sheet => identity(sheet.bin.location, sheet.bin.name))
  var done = Paste {}
  for bin in bins {
    invariant spares_the_unnamed(board.sheets, old board.sheets, bins)
      and keeps_the_rest(board, old board)

    if known.find(identity(bin.location, bin.name)) is some(at) {
      (id, before) = (board.sheets[at].id, board.sheets[at].bin)
      after = Bin { ..bin, location: before.location, name: before.name }
      board.set_bin(id, after)
      done.updated.push(Update { id, before, after })
    } else {
      done.added.push(Sheet { id: board.add(bin), bin })
    }
  }

  done
}

// Each sheet is in its place, and just as it was, unless a line has its location and item.
spec fn spares_the_unnamed(after: [Sheet], before: [Sheet], lines: [Bin]) -> Bool {
  after.size >= before.size and every at, sheet in before {
    after[at] == sheet or any line in lines {
      identity(line.location, line.name) == identity(sheet.bin.location, sheet.bin.name)
    }
  }
}

fn replace_all(edit board: Board, bins: [Bin]) -> Paste {
  claim board.sheets.map(sheet => sheet.bin) == bins and keeps_the_rest(board, old board)
  claim result.added == board.sheets and result.removed == old board.sheets

  removed = board.sheets
  board.replace_all(bins)
  Paste { added: board.sheets, removed }
}
