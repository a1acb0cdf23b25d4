// An index tab for each bin, and the buttons that add and remove one.
import icons { Icon }
import widgets/tabs
import ./state
import ./undo_offer

fn remove_open_sheet() {
  news = "Removed {state.sheet.bin.title()}."
  undo_offer.show(news, state.remove_open_sheet(), 10s)
}

live labels = Map.of(state.board.sheets, sheet => (sheet.id, sheet.bin.label()))
live ids = state.board.sheets.map(sheet => sheet.id)
live open_id = state.sheet.id

pub view BinTabs() {
  task reveal_open_tab {
    restart on @open_id

    await next_draw()
    Window.scroll_into_view("tab-{@open_id}")
  }

  <div class="index screen-only">
    <tabs.Tabs
      id="bins"
      class="tabs"
      aria-label="Bins"
      items={@ids}
      selected={@open_id}
      on.select={state.open(value)}
    >
      view label(id) { <span id="tab-{id}">{@labels.get(id) else ""}</span> }
    </tabs.Tabs>
    <div class="buttons">
      <button
        class="small"
        on.click={
          state.add_sheet()
          Window.focus("item")
        }
      >
        <Icon name={icons.plus}/>"New bin"
      </button>
      <button
        class="small"
        disabled={@ids.size == 1}
        on.click={
          // Both halves of a double click land on this button, so slips.stet lets the second
          // through. By then another bin is open, which it would remove too.
          if event.click_count <= 1 { remove_open_sheet() }
        }
      >
        <Icon name={icons.x}/>"Remove bin"
      </button>
    </div>
  </div>
}
