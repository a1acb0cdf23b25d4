// Stops slips of the hand anywhere on the page, before a control hears of them. A slip that only
// one control can tell from a meant press is left to that control: a swipe to slider.stet, and a
// double click on "Remove bin" to bin_tabs.stet.
import browser

// A tap on a slider makes no click, so the browser's count of clicks can't be used for a finger.
const double_tap_ms = 500.0
const double_tap_pixels = 30.0

data Tap { x: F64, y: F64, time_stamp: F64 }

var last_tap: Tap? = none
var first_pressed: Element? = none

// Whether the latest press is the rest of a double click or tap that began on something else.
pub var is_stray = false

pub fn listen() {
  drop_stray_presses()
  keep_undo_in_its_box()
}

// Chromium keeps one list of typing for the whole page, and would undo the latest wherever it was.
fn keep_undo_in_its_box() {
  document.on_beforeinput(event => {
    is_undo_or_redo = event.input_type is "historyUndo" | "historyRedo"
    if is_undo_or_redo and event.target_element != document.active_element {
      event.prevent_default()
    }
  })
}

// The first half of a double click or tap can bring another control under the second. Stet drops
// that stray press's click, but by then it has moved a slider or taken the cursor. So a press is
// judged as it goes down, and its later events follow that verdict.
fn drop_stray_presses() {
  watch_the_mouse()
  watch_fingers()
}

fn watch_the_mouse() {
  document.on_mousedown(event => {
    // The press has to be judged first, or it would be dropped on the verdict for the one before.
    judge_press(event, is_repeat: event.detail > 1)
    drop_if_stray(event)
  }, capture: true)

  document.on_click(event => drop_if_stray(event), capture: true)
}

// A pen counts as a finger. The browser sends these events in the order that they're listed.
fn watch_fingers() {
  document.on_pointerdown(event => {
    if event.pointer_type != "mouse" { judge_press(event, is_repeat: follows_tap(event)) }
  }, capture: true)

  document.on_pointerup(event => {
    if event.pointer_type != "mouse" and not @is_stray {
      @last_tap = Tap { x: event.client_x, y: event.client_y, time_stamp: event.time_stamp }
    }
  }, capture: true)

  // This stops a tap from becoming a click.
  document.on_touchend(event => if @is_stray and event.cancelable { event.prevent_default() })
}

fn follows_tap(event: browser.PointerEvent) -> Bool {
  tap = @last_tap else return false
  event.time_stamp - tap.time_stamp < double_tap_ms
    and max((event.client_x - tap.x).abs(), (event.client_y - tap.y).abs()) < double_tap_pixels
}

fn judge_press(event: Event, is_repeat: Bool) {
  target = event.target_element else return
  control = target.closest("button, input, label, [role=tab]") else target
  if not is_repeat { @first_pressed = control }
  @is_stray = @first_pressed != control
}

// A click from the keyboard has no count, and is never stray.
fn drop_if_stray(event: MouseEvent) {
  if @is_stray and event.detail > 1 {
    event.prevent_default()
    event.stop_propagation()
  }
}
