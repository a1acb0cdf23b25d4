// The boxes above the crew list, with the hours available and what the whole count comes to.
import ./live_plan
import ./number_field { NumberField }
import ./numbers
import ./state
import ./wording

live totals = live_plan.latest.totals

pub view PlanSummary() {
  <div class="totals">
    <label class="box">
      <span class="printed">"Hours available"</span>
      <NumberField
        label="Hours available"
        blank="no limit"
        number={state.board.hours}
        format={numbers.hours()}
        on.enter={state.set_hours(value)}
      />
    </label>
    <Total title="Total minutes" figure={numbers.minutes(@totals.minutes)}>
      <small class="duration">{wording.duration(@totals.minutes)}</small>
    </Total>
    <Total title="Money at risk" figure="${numbers.two_decimals(@totals.money)}"/>
    <Total title="Packs opened" figure={@totals.packs.with_commas()}/>
    <Total title="Total score" figure={numbers.two_decimals(@totals.score)}/>
  </div>
  <div class="fit" role="status">
    if live_plan.latest.fit is some(fit) {
      <strong class="printed margin" class.short={fit.spare < 0}>{wording.margin(fit)}</strong>
      if fit.spare < 0 {
        <span>"No plan fits the hours, so this one takes the least time possible."</span>
      }
      <span class="changes">{wording.changes(fit)}</span>
    }
  </div>
}

view Total(title: Str, figure: Str, children: view()) {
  <div class="box">
    <span class="printed">{title}</span>
    <span class="typed total" style.--characters="{figure.size}">{figure}</span>
    children()
  </div>
}
