// An index tab for each bin, and the buttons that add and remove one.
import icons { Icon }
import widgets/tabs
import widgets/toasts
import ./state

action remove_open_sheet() {
  overlap if running

  news = "Removed {state.sheet.bin.title()}."
  step = state.remove_open_sheet()
  if await toasts.show_with_button(news, "Undo") { state.undo(step) } else { state.let_stand(step) }
}

live labels = Map.of(state.clipboard.sheets, sheet => (sheet.id, sheet.bin.label()))
live ids = state.clipboard.sheets.map(sheet => sheet.id)
live open_id = state.sheet.id

pub view BinTabs() {
  task reveal_open_tab {
    restart on @open_id

    await next_draw()
    Window.scroll_into_view("tab-{@open_id}")
  }

  <div class="index screen-only">
    <tabs.Tabs
      id="bins"
      class="tabs"
      aria-label="Bins"
      items={@ids}
      selected={@open_id}
      on.select={state.open(value)}
    >
      view label(id) { <span id="tab-{id}">{@labels.get(id) else ""}</span> }
    </tabs.Tabs>
    <div class="buttons">
      <button
        class="small"
        on.click={
          state.add_sheet()
          Window.focus("item")
        }
      >
        <Icon name={icons.plus}/>"New bin"
      </button>
      <button
        class="small"
        disabled={@ids.size == 1}
        on.click={
          // The second half of a double click would remove the next bin too.
          if event.click_count <= 1 { remove_open_sheet() }
        }
      >
        <Icon name={icons.x}/>"Remove bin"
      </button>
    </div>
  </div>
}
