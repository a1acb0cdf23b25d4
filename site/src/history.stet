// Undoes pastes and removals, in any order. If a later step has since dealt with a bin, an older
// step's Undo leaves that bin alone, and hands its change on to be taken back with the later one.
import ./bin { Bin }
import ./board { Board, Sheet }
import ./change { Change }
import ./pasting { Mode }

// All that a step has to take back from one bin. The older changes were handed on, newest first.
data Trail { newest: Change, older: List<Change> = [] }

fn Trail.taken_back_from(self, now: Bin?) -> Bin? {
  var bin = @newest.taken_back_from(now)
  for change in @older { bin = change.taken_back_from(bin) }
  bin
}

fn Trail.take_over(edit self, earlier: Trail) {
  @older.push(earlier.newest)
  @older.extend(earlier.older)
}

pub type Kind = paste(Mode) | removal

// The trails are kept under their sheets' ids.
data Step { number: Int, kind: Kind, trails: Map<Int, Trail>, is_on_offer: Bool = true }

// The sheets that the step removed, as its Undo should bring them back. It leaves out any that were
// added by a paste that has been undone since.
fn Step.sheets_to_bring_back(self) -> List<Sheet> {
  var sheets = List<Sheet>()
  for id, trail in @trails {
    if trail.newest is :removed(_) and trail.taken_back_from(none) is some(bin) {
      sheets.push(Sheet { id, bin })
    }
  }

  sheets
}

// The steps that haven't been undone, oldest first.
pub type History { steps: List<Step> = [], next_number: Int = 0 }

pub fn History.new() -> History { History {} }

// Returns the step's number.
pub fn History.add(edit self, kind: Kind, changes: [Change]) -> Int {
  trails = Map.of(changes, change => (change.id(), Trail { newest: change }))
  @steps.push(Step { number: @next_number, kind, trails })
  @next_number += 1
  @next_number - 1
}

// Ends a step's offer of Undo. It's remembered while an older one's Undo could take it back.
pub fn History.let_stand(edit self, number: Int) {
  @steps[@place_of(number)].is_on_offer = false
  @forget_settled()
}

// If this undoes a removal, it returns the id of the sheet that came back.
pub fn History.undo(edit self, number: Int, edit board: Board) -> Int? {
  place = @place_of(number)
  step = @steps.remove(place)

  // Bins come back before others go, since the board can't be empty.
  restored = @bring_back_removed(step, place, edit board)
  @take_back_added_and_updated(step, place, edit board)
  @forget_settled()
  if step.kind == :removal { restored } else { none }
}

// Returns the id of the last sheet that came back. The later steps are those from `place` onward.
fn History.bring_back_removed(edit self, step: Step, place: Int, edit board: Board) -> Int? {
  replacement = @first_from(place, later => later.kind == :paste(:replace_all))
  var restored: Int? = none
  for sheet in step.sheets_to_bring_back() {
    // A later "Replace all bins" would have removed a paste's bins anyway, so they wait for its
    // Undo. With a removal's Undo she has asked for that very bin, so it never waits.
    if step.kind != :removal and replacement is some(later) {
      @steps[later].trails[sheet.id] = step.trails[sheet.id]
    } else {
      restored = board.restore(sheet)
    }
  }

  restored
}

fn History.take_back_added_and_updated(edit self, step: Step, place: Int, edit board: Board) {
  for id, trail in step.trails {
    if trail.newest is :removed(_) { continue }
    if @first_from(place, later => later.trails.has(id)) is some(later) {
      @steps[later].trails[id].take_over(trail)
    } else {
      @take_back(id, trail, edit board)
    }
  }
}

fn History.take_back(edit self, id: Int, trail: Trail, edit board: Board) {
  // If the bin has gone, it was removed for good or by another tab, and it stays removed.
  now = board.sheets.first_where(sheet => sheet.id == id)?.bin else return
  if trail.taken_back_from(now) is some(bin) {
    board.set_bin(id, bin)
  } else if board.sheets.size > 1 {
    board.remove(id)
  } else if @steps.find_last_where(step => step.is_on_offer) is some(last) {
    // The only bin has to stay for now, so it goes with another step's Undo.
    @steps[last].trails[id] = trail
  }
}

fn History.place_of(self, number: Int) -> Int {
  @steps.find_where(step => step.number == number) else panic("that step is no longer on offer")
}

// The place of the first step that matches, from this place onward.
fn History.first_from(self, place: Int, matches: fn(Step) -> Bool) -> Int? {
  place + try @steps[place..].find_where(step => matches(step))
}

fn History.forget_settled(edit self) {
  @steps.remove_range(0, @steps.find_where(step => step.is_on_offer) else @steps.size)
}
