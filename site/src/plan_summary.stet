// The boxes above the crew list, with what the whole count comes to.
import ./numbers
import ./state
import ./wording

live totals = state.plan.totals

pub view PlanSummary() {
  <dl class="totals">
    <Total title="Total minutes" figure={@totals.minutes.text().with_commas()}>
      <dd class="note duration">{wording.duration(@totals.minutes)}</dd>
    </Total>
    <Total title="Money at risk" figure="${numbers.total(@totals.money)}"/>
    <Total title="Packs opened" figure={@totals.packs.with_commas()}/>
    <Total title="Total score" figure={numbers.total(@totals.score)}/>
  </dl>
}

view Total(title: Str, figure: Str, children: view()) {
  <div class="box">
    <dt class="printed">{title}</dt>
    <dd class="typed total">{figure}</dd>
    children()
  </div>
}
