import ./helpers { board_of }
import ./samples { washers }

// With so few names and figures, steps often meet on one bin, and paste what's already there.
type Name = nuts | pins
type Few = Int where 1 <= it <= 3
data Line { name: Name, quantity: Few, pack_size: Few }
type Action = paste(Mode, Line, Line?) | remove(u8) | undo(u8)

// A step whose Undo is on offer, with the ids of the bins that it wrote or removed.
data Offer { step: Int, is_paste: Bool, replaces_all: Bool, ids: List<Int> }

data Desk { board: Board, history: History = History(), offers: List<Offer> = [] }

fn desk_with(names: [Name]) -> Desk {
  Desk { board: board_of(names.map(name => Bin { ..washers, name: name.name })) }
}

fn Desk.act(edit self, action: Action) {
  match action {
    :paste(mode, first, second) => @paste(mode, first, second)
    :remove(at) => if @board.sheets.size > 1 { @remove(Int(at) % @board.sheets.size) }
    :undo(at) => if not @offers.is_empty() { @undo(Int(at) % @offers.size) }
  }
}

fn Desk.paste(edit self, mode: Mode, first: Line, second: Line?) {
  var lines: List<Line> = [first]
  if second is some(line) and line.name != first.name { lines.push(line) }
  text = lines.map(it => "\t{it.name.name}\t{it.quantity}\t1\t{it.pack_size}\t0").join("\n")
  @paste_text(text, mode)
}

fn Desk.paste_text(edit self, text: Str, mode: Mode) {
  done = pasting.paste(edit @board, text, mode)
  (step, ids) = (@history.add(:paste(mode), done), done.map(change => change.id()))
  @offers.push(Offer { step, is_paste: true, replaces_all: mode == :replace_all, ids })
}

fn Desk.remove(edit self, at: Int) {
  sheet = copy @board.sheets[at]
  @board.remove(sheet.id)
  step = @history.add(:removal, [:removed(sheet)])
  @offers.push(Offer { step, is_paste: false, replaces_all: false, ids: [sheet.id] })
}

// Each Undo of a paste is checked against the later steps.
fn Desk.undo(edit self, at: Int) {
  (offer, before) = (@offers.remove(at), copy @board.sheets)
  _ = @history.undo(offer.step, edit @board)
  if not offer.is_paste { return }

  for later in @offers[at..] {
    for id in later.ids { expect with_id(@board.sheets, id) == with_id(before, id) }
    if later.replaces_all {
      expect @board.sheets.all(it => with_id(before, it.id) is not none)
    }
  }
}

fn with_id(sheets: [Sheet], id: Int) -> Sheet? { sheets.first_where(sheet => sheet.id == id) }

test "Undo straight after a paste gives back the same sheets" (figures: List<Bin>, mode: Mode) {
  var text = "Z\tPins\t1\t1\t1\t0\n"
  for at, bin in figures {
    name = samples.all.get(at)?.name else "Bin {at}"
    text.add("\t{name}\t{bin.quantity}\t{bin.unit_value}\t{bin.pack_size}\t{bin.sealed_percent}\n")
  }

  var desk = Desk { board: Board() }
  desk.paste_text(text, mode)
  desk.undo(0)
  expect desk.board.sheets == Board().sheets
}

test "Undo keeps each figure that was retyped, and leaves a removed bin removed" {
  var desk = Desk { board: Board() }
  desk.paste_text("\tM6 washers\t9\t8\t7\t6\n\tFlange nuts\t9\t8\t7\t6", :add_and_update)
  desk.board.set_bin(0, Bin { ..desk.board.sheets[0].bin, location: "B", pack_size: 3 })
  desk.board.remove(1)
  desk.board.hours = 2
  desk.undo(0)
  expect desk.board.sheets[0].bin == Bin { ..washers, location: "B", pack_size: 3 }
  expect desk.board.sheets[1..] == Board().sheets[2..] and desk.board.hours == 2
}

test "Undo keeps a pasted bin that was edited, and a bin that was added" (mode: Mode) {
  var desk = Desk { board: Board() }
  desk.paste_text("A\tPins\t9\t8\t7\t6\nB\tClips\t9\t8\t7\t6", mode)
  pasted = copy desk.board.sheets[desk.board.sheets.size - 1]
  clips = Bin { ..pasted.bin, quantity: 10 }
  desk.board.set_bin(pasted.id, clips)
  _ = desk.board.add(washers)
  desk.undo(0)
  expect desk.board.sheets.map(sheet => sheet.bin) == samples.all + [clips, washers]
}

test "no Undo of a paste takes back a later step, and all the Undos give back her bins" (
  first: Name,
  others: List<Name>,
  actions: List<Action>,
  order: [u8; 8],
) {
  var desk = desk_with([first] + others[..min(others.size, 2)])
  hers = copy desk.board.sheets
  for action in actions { desk.act(action) }
  while not desk.offers.is_empty() { desk.act(:undo(order[desk.offers.size % 8])) }
  expect desk.board.sheets == hers and desk.history.steps.is_empty()
}

// Takes up to this many more steps in every way, and undoes what's on offer in every order.
fn expect_every_way_back(desk: Desk, steps: Int, hers: [Sheet]) {
  if desk.offers.is_empty() { expect desk.board.sheets == hers }
  for at in 0..desk.offers.size {
    var next = copy desk
    next.undo(at)
    expect_every_way_back(next, steps, hers)
  }

  if steps == 0 { return }
  (nuts, pins) = (
    Line { name: :nuts, quantity: 1 + steps % 2, pack_size: 1 },
    Line { name: :pins, quantity: 1, pack_size: 1 },
  )

  for action in [
    Action.paste(:add_and_update, nuts, none),
    :paste(:add_and_update, pins, none),
    :paste(:replace_all, nuts, pins),
    :remove(0),
    :remove(1),
  ] {
    var next = copy desk
    next.act(action)
    expect_every_way_back(next, steps - 1, hers)
  }
}

test "in every run of up to four steps, an Undo spares later ones, and all give back her bins" {
  desk = desk_with([:nuts])
  expect_every_way_back(desk, 4, desk.board.sheets)
}

fn Desk.figures(self) -> List<(Text, Int, Int)> {
  @board.sheets.map(it => (it.bin.name, it.bin.quantity, it.bin.pack_size))
}

fn Desk.retype_pack_size(edit self, at: Int, pack_size: Few) {
  sheet = copy @board.sheets[at]
  @board.set_bin(sheet.id, Bin { ..sheet.bin, pack_size })
}

const one_nut = Line { name: :nuts, quantity: 1, pack_size: 1 }

test "a figure that's retyped between two pastes, or after them, outlasts both Undos" {
  is_between = each(false, true)
  var desk = desk_with([:nuts])
  desk.paste(:add_and_update, one_nut, none)
  if is_between { desk.retype_pack_size(0, 3) }
  desk.paste(:add_and_update, Line { name: :nuts, quantity: 2, pack_size: 2 }, none)
  if not is_between { desk.retype_pack_size(0, 3) }
  for at in [each(0, 1), 0] { desk.undo(at) }
  expect desk.figures() == [("nuts", 2400, 3)]
}

test "a pasted bin that's edited and then removed comes back as she left it" {
  var desk = desk_with([:pins])
  desk.paste(:add_and_update, one_nut, none)
  desk.retype_pack_size(1, 3)
  desk.remove(1)
  for at in [each(0, 1), 0] { desk.undo(at) }
  expect desk.figures() == [("pins", 2400, 100), ("nuts", 1, 3)]
}

test "undoing a removal brings the bin back at once, even after the rest were replaced" {
  var desk = desk_with([:pins, :nuts])
  desk.remove(0)
  desk.paste(:replace_all, one_nut, none)
  desk.undo(0)
  expect desk.figures() == [("pins", 2400, 100), ("nuts", 1, 1)]
}

test "if an Undo would empty the board, an updated bin stays rather than an added one" {
  var desk = Desk { board: board_of([washers]) }
  desk.paste(:add_and_update, one_nut, none)
  desk.remove(0)
  desk.paste(:add_and_update, one_nut, Line { ..one_nut, name: :pins })
  for at in [0, 1] { desk.undo(at) }
  expect desk.figures() == [("nuts", 1, 1)]
}

test "a later paste stands once its Undo has gone, and is forgotten with the older one" (
  mode: Mode,
) {
  var desk = desk_with([:nuts])
  for _ in 0..2 { desk.paste(mode, one_nut, none) }
  desk.history.let_stand(desk.offers[1].step)
  desk.undo(0)
  expect desk.figures() == [("nuts", 1, 1)] and desk.history.steps.is_empty()
}

type Edit = retype(u8, Few) | add

test "with edits by hand among the steps, any order of Undos ends as newest first does" (
  steps: List<(Action, Edit?)>,
  order: [u8; 8],
) {
  var desk = desk_with([:nuts, :pins])
  for (action, by_hand) in steps {
    desk.act(action)
    match by_hand {
      some(:retype(at, size)) => desk.retype_pack_size(Int(at) % desk.board.sheets.size, size)
      some(:add) => _ = desk.board.add(washers)
      none => {}
    }
  }

  var newest_first = copy desk
  for at in reverse 0..desk.offers.size {
    newest_first.undo(at)
    desk.act(:undo(order[at % 8]))
  }

  expect desk.board.sheets == newest_first.board.sheets
}
