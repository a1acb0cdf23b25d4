// The ruler in words, with a line for every band, however narrow.
import ./bands { Band }
import ./bin { UnitValue }
import ./methods { Method }
import ./numbers
import ./state
import ./wording

pub view AisleRule() {
  <section aria-label="Rule for the aisle">
    <header>
      <h2>"Rule for the aisle"</h2>
      <p class="note scope">{wording.similar_bins(state.bin)}</p>
    </header>
    <ul>
      for i, band in state.bands key i { <Line band={band}/> }
      for method in Method.all {
        if state.bands.any(band => band.winners.has(method)) { continue }
        <li class="unused">
          <span class="range">"Nowhere on the ruler"</span>
          <span class="printed way">{method.title}</span>
          <small>{wording.cost(state.contest.estimates.get(method))}</small>
        </li>
      }
    </ul>
  </section>
}

view Line(band: Band) {
  live sole_winner = band.winners.sole()

  <li data-method={@sole_winner?.name} aria-current={band.has(state.bin.unit_value)}>
    <span class="range">
      if band.from == band.to { "Exactly " } else { <Price price={band.from}/> " to " }
      <Price price={band.to}/>
    </span>
    <span class="printed way">{wording.verdict(band.winners)}</span>
    if @sole_winner is some(method) {
      <small class="cost">{wording.cost(state.contest.estimates.get(method))}</small>
    }
  </li>
}

view Price(price: UnitValue) {
  <button
    class="link typed"
    aria-label="Try {numbers.price(price)}"
    on.click={state.try_value(price)}
  >
    {numbers.price(price)}
  </button>
}
