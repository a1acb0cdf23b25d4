// The button for pasting a stock list, and the slip that it opens.
import icons { Icon }
import widgets/dialog
import ./change { Change }
import ./pasting { Mode }
import ./state
import ./undo_offer

fn news_of(done: [Change]) -> Text {
  added = done.count(it => it is :added(_))
  updated = done.count(it => it is :updated(_, _, _))
  removed = done.count(it => it is :removed(_))
  "Added {added.with_noun("bin")}, updated {updated.with_commas()} and removed {removed.with_commas()}."
}

pub view PasteButton() {
  var is_open = false
  var text = ""
  var reasons = List<Text>()

  fn paste(mode: Mode) {
    (done, step) = state.paste(@text, mode) catch refusal {
      @reasons = refusal.reasons
      return
    }

    (@is_open, @text, @reasons) = (false, "", [])

    // A whole aisle takes a while to look over.
    undo_offer.show(news_of(done), step, 1m)
  }

  <button class="small" on.click={@is_open = true}>
    <Icon name={icons.clipboard_paste}/>"Paste a stock list"
  </button>
  if @is_open {
    <dialog.Dialog class="slip" aria-labelledby="paste-title" on.close={@is_open = false}>
      <h2 id="paste-title">"Paste a stock list"</h2>
      <p>
        "Copy six columns from your spreadsheet: location, item, quantity, unit value, pack size and still sealed. Only the location may be blank."
      </p>
      <textarea
        class="typed"
        aria-label="Stock list"
        spellcheck={false}
        autofocus
        value={edit @text}
      ></textarea>
      if not @reasons.is_empty() {
        <div class="refusal" role="alert">
          <b>"Nothing was pasted."</b>
          <ul>
            for reason in @reasons { <li>{reason}</li> }
          </ul>
        </div>
      }
      <footer>
        <button class="small" on.click={paste(:add_and_update)}>"Add and update"</button>
        <button class="small" on.click={paste(:replace_all)}>"Replace all bins"</button>
        <button class="small" on.click={@is_open = false}>"Cancel"</button>
      </footer>
    </dialog.Dialog>
  }
}
