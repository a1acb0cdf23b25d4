// What has been written on the sheets, and what follows from it.
import storage
import ./assumptions { Assumptions }
import ./bands { find_bands }
import ./bin { Bin, UnitValue }
import ./board { Board, Hours }
import ./change { Change }
import ./history { History }
import ./pasting { Mode }
import ./scores { Criterion, Weight }

// Only the area :unsent outlasts a killed browser. Earlier builds saved in :local, so that board
// stands in until the first change.
live saved_earlier = storage.slot("board", Board())

live saved =
  storage.slot("board", @saved_earlier.value, area: :unsent, on.outside_change: @tried_value = none)

live open_id = storage.slot("open-sheet", 0, area: :tab)

// A value that's tried on the ruler shows all over the sheet, but doesn't replace the bin's own.
var tried_value: UnitValue? = none

// This tab's pastes and removals. Another tab's count as edits by hand.
var history = History()

pub live is_unreadable =
  @saved.is_unreadable or (@saved.found is none and @saved_earlier.is_unreadable)

pub live board = @saved.value
pub live weights = @board.weights
pub live assumptions = @board.assumptions
pub live sheet = @board.sheet_or_first(@open_id.value)
pub live written_bin = @sheet.bin
pub live bin = Bin { ..@written_bin, unit_value: @tried_value else @written_bin.unit_value }
pub live is_trying = @bin.unit_value != @written_bin.unit_value

pub live contest = @board.contest(@written_bin)
pub live winners = @contest.winners(@bin.unit_value)
pub live bands = find_bands(@contest)

pub fn set_bin(changed: Bin) {
  id = @sheet.id
  @saved.change(it => it.set_bin(id, changed))
}

pub fn set_unit_value(unit_value: UnitValue) {
  @tried_value = none
  set_bin(Bin { ..@written_bin, unit_value })
}

pub fn try_value(unit_value: UnitValue) { @tried_value = unit_value }

pub fn stop_trying() { @tried_value = none }

// On paper, a stamp for a tried value would contradict the crew list.
task print_the_written_value {
  loop {
    await Window.wait_for(["beforeprint"])
    stop_trying()
  }
}

pub fn assume(changed: Assumptions) { @saved.change(it => it.assumptions = changed) }

pub fn undo_reset(before: Assumptions) { @saved.change(it => it.assumptions.undo_reset(before)) }

pub fn set_weight(criterion: Criterion, weight: Weight) {
  @saved.change(it => it.weights.set(criterion, weight))
}

pub fn set_hours(hours: Hours?) { @saved.change(it => it.hours = hours) }

pub fn open(id: Int) {
  @tried_value = none
  @open_id.set(id)
}

// The next bin along the aisle is often much like this one, so it starts with the same figures.
pub fn add_sheet() {
  unnamed = Bin { ..@written_bin, name: "", location: "" }
  open(@saved.change(it => it.add(unnamed)))
}

// Returns the step's number in the history.
pub fn remove_open_sheet() -> Int {
  removed = @sheet
  @saved.change(it => it.remove(removed.id))
  neighbor = @board.sheets.last_where(other => other.id < removed.id) else @board.sheets[0]
  open(neighbor.id)
  @history.add(:removal, [:removed(removed)])
}

// Returns what it did, and the step's number in the history.
pub fn paste(text: Str, mode: Mode) -> (List<Change>, Int) {
  done = @saved.change(it => pasting.paste(edit it, text, mode))
  @tried_value = none
  step = @history.add(:paste(mode), done)
  (done, step)
}

pub fn undo(step: Int) {
  // The closure runs again if another tab saves meanwhile, so it can't use a var. Each run starts
  // from its own copy of the history, and only the copy from the run that's saved is kept.
  before = @history
  (after, restored) = @saved.change(it => {
    var attempt = before
    id = attempt.undo(step, edit it)
    (attempt, id)
  })

  (@history, @tried_value) = (after, none)
  if restored is some(id) { open(id) }
}

pub fn let_stand(step: Int) { @history.let_stand(step) }
