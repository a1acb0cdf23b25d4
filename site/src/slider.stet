// A slider that a finger can scroll over. The browser's own moves as soon as it's touched, so here
// that move is held back until the touch turns out to be a tap or a sideways drag.
import browser
import ./slips

// A finger that has moved fewer pixels than this may still be tapping.
const tap_slack = 10.0

type Finger = lifted | undecided(x: F64, y: F64) | dragging | ignored

pub view Slider(position: Int, on.slide: Int, ...input) {
  var finger = Finger.lifted
  var held_back: Int? = none

  fn land(touch: TouchEvent) {
    @held_back = none

    // A touch can't be canceled if the page is already scrolling, as when it's stopping a flick.
    @finger = if touch.cancelable and not slips.is_stray and touch.touches is [only] {
      :undecided(only.client_x, only.client_y)
    } else {
      :ignored
    }
  }

  fn follow(touch: TouchEvent) {
    :undecided(x, y) = @finger else return
    now = touch.touches.first() else return
    (across, down) = ((now.client_x - x).abs(), (now.client_y - y).abs())
    if max(across, down) < tap_slack { return }
    if across > down { accept(:dragging) } else { @finger = :ignored }
  }

  fn accept(next: Finger) {
    if @finger is :undecided(_, _) and @held_back is some(moved_to) { on.slide(moved_to) }
    @finger = next
  }

  fn listen(element: HTMLElement) {
    element.on_touchstart(touch => land(touch), passive: false)
    element.on_touchmove(touch => follow(touch))
    element.on_touchend(_ => accept(:lifted))
    element.on_touchcancel(_ => @finger = :lifted)
  }

  <input
    type="range"
    value={position}
    on.mount={listen(element)}
    on.pointercancel={if @finger is :undecided(_, _) { @finger = :ignored }}
    on.input={match @finger {
      :lifted | :dragging => on.slide(value)
      :undecided(_, _) => @held_back = value
      :ignored => {}
    }}
    ...
  />
}
