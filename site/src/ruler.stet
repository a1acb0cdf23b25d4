// The ruler of unit values. It's also a slider for trying them.
import ./bin { UnitValue }
import ./numbers
import ./ruler_layout { Stretch }
import ./slider { Slider }
import ./state
import ./wording

const last_step = 1400
const steps_per_percent = F64(last_step) / 100.0

live stretches = ruler_layout.lay_out(state.bands)
live cursor = ruler_layout.position(state.bin.unit_value)

fn slide_to(step: Int) {
  state.try_value(ruler_layout.value_under(F64(step) / steps_per_percent, @stretches))
}

fn step_at(percent: F64) -> Int {
  (percent * steps_per_percent).round().to_int_clamped(0, last_step)
}

pub view Ruler() {
  <Heading/>
  <div class="ruler">
    <Marks/>
    // The slider ignores a click on its own thumb, which is as wide as a finger.
    <div
      class="wood"
      role="presentation"
      on.click={
        // A click that no pointer made, such as a script's, has no count and no place on the ruler.
        if event.click_count > 0 { slide_to(step_at(100.0 * event.x / event.width)) }
      }
    >
      <Ticks/>
      for i, stretch in @stretches key i { <Band stretch={stretch}/> }
      <ValueSlider/>
      <div class="cursor" style.left="{@cursor}%">
        <span class="typed" class.near-start={@cursor < 15.0} class.near-end={@cursor > 80.0}>
          if state.is_trying { "Trying " } else { "This bin " }
          {numbers.price(state.bin.unit_value)}
        </span>
      </div>
    </div>
  </div>
}

view Heading() {
  fn settle_on(price: UnitValue) {
    state.set_unit_value(price)
    Window.focus("ruler")
  }

  <header class="heading">
    <h2>"When is a slower way worth it?"</h2>
    <div class="trial screen-only">
      if state.is_trying {
        <button class="small" on.click={settle_on(state.written_bin.unit_value)}>
          "Back to {numbers.price(state.written_bin.unit_value)}"
        </button>
        <button class="small" on.click={settle_on(state.bin.unit_value)}>
          "Keep {numbers.price(state.bin.unit_value)}"
        </button>
      } else {
        <p class="note">"Slide along the ruler to try another unit value."</p>
      }
    </div>
  </header>
}

// There are two marks at most (ruler_layout_proof.stet). The first flag flies higher, to clear the
// second.
view Marks() {
  live marked = @stretches.filter(stretch => stretch.has_mark)

  for i, stretch in @marked key i {
    <div class="mark" class.tall={i == 0} style.left="{ruler_layout.position(stretch.left)}%">
      <span>{wording.mark(stretch.band)}</span>
    </div>
  }
  if @marked.is_empty() {
    <p class="no-marks note">"The result is the same all along this ruler."</p>
  }
}

view Ticks() {
  <div aria-hidden="true">
    for tick in ruler_layout.ticks() {
      <div
        class="tick"
        class.numbered={tick.is_numbered}
        style.left="{ruler_layout.position(tick.value)}%"
      >
        if tick.is_numbered { <span>{wording.tick(tick.value)}</span> }
      </div>
    }
  </div>
}

// A tie has a stripe for each of its methods.
view Band(stretch: Stretch) {
  live left = ruler_layout.position(stretch.left)

  <div
    class="band"
    style.left="{@left}%"
    style.width="{ruler_layout.position(stretch.right) - @left}%"
  >
    for method in stretch.band.winners.methods() {
      <div class="stripe" data-method={method.name}></div>
    }
    <span class="printed">{wording.short_verdict(stretch.band.winners)}</span>
  </div>
}

// The keys are handled here because, at the cheap end, many of the slider's steps are one value.
view ValueSlider() {
  <Slider
    id="ruler"
    class="slider"
    min="0"
    max={last_step}
    aria-label="Ruler of unit values"
    aria-valuetext={numbers.price(state.bin.unit_value)}
    position={step_at(@cursor)}
    on.slide={slide_to(value)}
    on.keydown={
      next = match event.key {
        "ArrowRight" | "ArrowUp" => ruler_layout.stop_above(state.bin.unit_value, state.bands)
        "ArrowLeft" | "ArrowDown" => ruler_layout.stop_below(state.bin.unit_value, state.bands)
        else => return
      }
      event.prevent_default()
      state.try_value(next)
    }
  />
}
