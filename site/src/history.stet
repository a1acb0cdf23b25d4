// Undoes pastes and removals, in any order. If a later step has since dealt with a bin, an older
// step's Undo leaves that bin alone, and hands its change on to be taken back with the later one.
import ./bin { Bin }
import ./board { Board, Sheet }
import ./change { Change }
import ./pasting { Mode }

fn without(changes: [Change], take bin: Bin?) -> Bin? {
  for change in changes { bin = change.taken_back_from(bin) }
  bin
}

pub type Kind = paste(Mode) | removal

// For each sheet's id, it has its own change and then any older ones that it has been handed.
data Step { number: Int, kind: Kind, changes: Map<Int, List<Change>>, is_on_offer: Bool = true }

// The steps that haven't been undone, oldest first.
pub type History { steps: List<Step> = [], next_number: Int = 0 }

pub fn History.new() -> History { History {} }

// Returns the step's number.
pub fn History.add(edit self, kind: Kind, done: [Change]) -> Int {
  changes = Map.of(done, change => (change.id(), List<Change>.filled(1, change)))
  @steps.push(Step { number: @next_number, kind, changes })
  @next_number += 1
  @next_number - 1
}

// Ends a step's offer of Undo. It's remembered while an older one's Undo could take it back.
pub fn History.let_stand(edit self, number: Int) {
  @steps[@place_of(number)].is_on_offer = false
  @forget_settled()
}

// If this undoes a removal, it returns the id of the sheet that came back.
pub fn History.undo(edit self, number: Int, edit board: Board) -> Int? {
  at = @place_of(number)
  step = @steps.remove(at)

  // Bins come back before others go, since the board can't be empty.
  var restored: Int? = none
  for id, changes in step.changes {
    bin = without(changes, none) else continue
    if step.kind == :removal {
      restored = board.restore(Sheet { id, bin })
    } else if @steps[at..].find_where(it => it.kind == :paste(:replace_all)) is some(later) {
      @steps[at + later].changes[id] = changes
    } else {
      _ = board.restore(Sheet { id, bin })
    }
  }

  for id, changes in step.changes {
    if changes[0] is :removed(_) { continue }
    if @steps[at..].find_where(it => it.changes.has(id)) is some(later) {
      @steps[at + later].changes[id].extend(changes)
    } else {
      @take_back(id, changes, edit board)
    }
  }

  @forget_settled()
  restored
}

fn History.take_back(edit self, id: Int, changes: [Change], edit board: Board) {
  now = board.sheets.first_where(sheet => sheet.id == id)?.bin else return
  if without(changes, now) is some(bin) {
    board.set_bin(id, bin)
  } else if board.sheets.size > 1 {
    board.remove(id)
  } else if @steps.find_last_where(step => step.is_on_offer) is some(last) {
    // The only bin has to stay for now, so it goes with another step's Undo.
    @steps[last].changes[id] = changes
  }
}

fn History.place_of(self, number: Int) -> Int {
  @steps.find_where(step => step.number == number) else panic("that step is no longer on offer")
}

fn History.forget_settled(edit self) {
  @steps.remove_range(0, @steps.find_where(step => step.is_on_offer) else @steps.size)
}
