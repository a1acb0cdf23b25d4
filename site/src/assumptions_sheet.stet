// The second sheet, where the speeds and error rates can be changed.
import widgets/toasts
import ./assumptions { Assumptions }
import ./methods { Method }
import ./number_field { NumberField }
import ./numbers { Format }
import ./state
import ./workings

live assumed = state.assumptions

action restore_defaults() {
  overlap if running

  before = @assumed
  state.assume(Assumptions {})
  if await toasts.show_with_button("The assumptions are back to their defaults.", "Undo") {
    state.undo_reset(before)
  }
}

pub view AssumptionsSheet() {
  <section class="paper" aria-label="Assumptions">
    <header class="heading">
      <h2>"Assumptions"</h2>
      <button
        class="small screen-only"
        disabled={@assumed == Assumptions {}}
        on.click={restore_defaults()}
      >
        "Restore defaults"
      </button>
    </header>
    <p class="note">
      "These start as guesses, so time your crew and write in your own. They apply to every bin. Minutes are rounded up to a tenth, and pieces to a thousandth."
    </p>
    <div class="groups">
      <Group method={:count} title="By hand"><ByHand/></Group>
      <Group method={:weigh} title="On the scale"><OnTheScale/></Group>
      <Group method={:trust} title="Sealed packs"><SealedPacks/></Group>
    </div>
  </section>
}

view Group(method: Method, title: Str, children: view()) {
  live work = method.work(state.bin, @assumed)
  live estimate = state.contest.estimates.get(method)

  <div class="group" role="group" aria-label={title} data-method={method.name}>
    <h3>{title}</h3>
    children()
    <div class="workings">
      <span class="printed">"This bin: {method.title}"</span>
      <small>
        {workings.time(@work, @assumed)} " → " <b>"{numbers.minutes(@estimate.minutes)} min"</b>
      </small>
      <small>
        {workings.error(@work, @assumed)}
        " → "
        <b>"{numbers.pieces(@estimate.pieces_at_risk)} pieces"</b>
      </small>
    </div>
  </div>
}

view Line<T: Owned + Copy + Equal>(
  label: Str,
  unit: Str,
  format: Format<T>,
  number: T,
  on.enter: T,
) {
  <label>
    <span>{label}</span>
    <NumberField
      label={label}
      suffix={unit}
      number={number}
      format={format}
      on.enter={on.enter(value)}
    />
  </label>
}

view ByHand() {
  <Line
    label="Time to count a piece"
    unit="sec"
    format={numbers.seconds()}
    number={@assumed.seconds_per_piece}
    on.enter={state.assume(Assumptions { ..@assumed, seconds_per_piece: value })}
  />
  <Line
    label="Time to open and reseal a pack"
    unit="sec"
    format={numbers.seconds()}
    number={@assumed.seconds_to_open_pack}
    on.enter={state.assume(Assumptions { ..@assumed, seconds_to_open_pack: value })}
  />
  <Line
    label="Error in a hand count"
    unit="%"
    format={numbers.percent()}
    number={@assumed.hand_error}
    on.enter={state.assume(Assumptions { ..@assumed, hand_error: value })}
  />
}

view OnTheScale() {
  <Line
    label="Time to set up the scale"
    unit="sec"
    format={numbers.seconds()}
    number={@assumed.seconds_to_set_up_scale}
    on.enter={state.assume(Assumptions { ..@assumed, seconds_to_set_up_scale: value })}
  />
  <Line
    label="Time to weigh a load"
    unit="sec"
    format={numbers.seconds()}
    number={@assumed.seconds_per_load}
    on.enter={state.assume(Assumptions { ..@assumed, seconds_per_load: value })}
  />
  <Line
    label="Size of a load"
    unit="pcs"
    format={numbers.quantity()}
    number={@assumed.pieces_per_load}
    on.enter={state.assume(Assumptions { ..@assumed, pieces_per_load: value })}
  />
  <Line
    label="Size of the sample"
    unit="pcs"
    format={numbers.quantity()}
    number={@assumed.sample_size}
    on.enter={state.assume(Assumptions { ..@assumed, sample_size: value })}
  />
  <Line
    label="Error with that sample"
    unit="%"
    format={numbers.percent()}
    number={@assumed.weighing_error}
    on.enter={state.assume(Assumptions { ..@assumed, weighing_error: value })}
  />
}

view SealedPacks() {
  <Line
    label="Time to tally a pack"
    unit="sec"
    format={numbers.seconds()}
    number={@assumed.seconds_to_tally_pack}
    on.enter={state.assume(Assumptions { ..@assumed, seconds_to_tally_pack: value })}
  />
  <Line
    label="Error in a pack's label"
    unit="%"
    format={numbers.percent()}
    number={@assumed.pack_error}
    on.enter={state.assume(Assumptions { ..@assumed, pack_error: value })}
  />
}
