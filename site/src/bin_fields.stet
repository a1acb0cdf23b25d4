// The boxes along the top of the sheet.
import ./bin { Bin }
import ./number_field { NumberField }
import ./numbers
import ./state

pub view BinFields() {
  <div class="boxes">
    <label>
      <span class="printed">"Location"</span>
      <input
        placeholder="Optional"
        class="typed screen-only"
        autocomplete="off"
        value={state.bin.location}
        on.input={state.set_bin(Bin { ..state.written_bin, location: value })}
      />
      <span class="typed full-location">{state.bin.location}</span>
    </label>
    <label>
      <span class="printed">"Item"</span>
      <input
        id="item"
        placeholder="Name this bin"
        class="typed screen-only"
        autocomplete="off"
        value={state.bin.name}
        on.input={state.set_bin(Bin { ..state.written_bin, name: value })}
      />
      <span class="typed full-name">{state.bin.title()}</span>
    </label>
    <label>
      <span class="printed">"Rough quantity"</span>
      <NumberField
        label="Rough quantity"
        suffix="pieces"
        number={state.bin.quantity}
        format={numbers.quantity()}
        on.enter={state.set_bin(Bin { ..state.written_bin, quantity: value })}
      />
    </label>
    <label>
      <span class="printed">"Unit value"</span>
      <NumberField
        label="Unit value"
        prefix="$"
        suffix="each"
        number={state.bin.unit_value}
        fallback={state.written_bin.unit_value}
        format={numbers.unit_value()}
        on.enter={state.set_unit_value(value)}
      />
    </label>
    <label>
      <span class="printed">"Pack size"</span>
      <NumberField
        label="Pack size"
        suffix="pieces"
        number={state.bin.pack_size}
        format={numbers.quantity()}
        on.enter={state.set_bin(Bin { ..state.written_bin, pack_size: value })}
      />
    </label>
    <label>
      <span class="printed">"Still sealed"</span>
      <NumberField
        label="Still sealed"
        suffix="% or so"
        number={state.bin.sealed_percent}
        format={numbers.whole_percent()}
        on.enter={state.set_bin(Bin { ..state.written_bin, sealed_percent: value })}
      />
    </label>
  </div>
}
