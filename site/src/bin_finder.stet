// Finds a bin by its location or item, and opens its sheet.
import text_search
import widgets/combobox
import ./board { Sheet }
import ./state
import ./walking

// The list draws every match that it's given.
const most_listed = 100

// Each word has to be somewhere in the location or the item.
fn matching(sheets: [Sheet], query: Str) -> List<Sheet> {
  words = query.words().list()
  if words.is_empty() { return [] }

  walking.in_order(
    sheets.filter(sheet => words.all(word => text_search.contains(sheet.bin.label(), word)))
  )
}

pub view BinFinder() {
  var query = ""
  live matches = matching(state.board.sheets, @query)

  <combobox.Combobox
    class="typed finder"
    aria-label="Find a bin"
    placeholder="Find a bin"
    popup_class="light"
    mode={:auto_highlight}
    text={@query}
    options={@matches[..min(@matches.size, most_listed)]}
    on.input={@query = value}
    on.pick={
      state.open(value.id)
      @query = ""
    }
  >
    view heading(_, index) {
      if index == 0 and @matches.size > most_listed {
        <small>"The first {most_listed} of {@matches.size.with_commas()}"</small>
      }
    }
    view row(sheet) { {sheet.bin.label()} }
  </combobox.Combobox>
}
