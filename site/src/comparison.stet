// The three columns, with a weight at the start of each row and the stamp at the foot.
import ./live_plan
import ./methods { Method }
import ./numbers
import ./rounding
import ./scores { Criterion, Figure, Millionths }
import ./slider { Slider }
import ./state
import ./wording

fn part(method: Method, criterion: Criterion) -> Figure {
  state.contest.part(method, criterion, state.bin.unit_value)
}

fn score(method: Method) -> Figure { state.contest.score(method, state.bin.unit_value) }

live decimals = rounding.decimals_for(state.contest, state.bin.unit_value)

fn written(amount: Millionths) -> Text { numbers.to_decimals(amount, @decimals) }

live ranked_scores = Method.all.map(method => score(method)).sorted()

// Every bar is to one scale, on which the worst score fills its column.
fn bar_percent(points: Figure) -> F64 {
  if points == 0 { 0.0 } else { 100.0 * F64(points) / F64(@ranked_scores[2]) }
}

pub view Comparison() {
  <table
    aria-label="Ways to count this bin"
    style.--longest-figure="{written(@ranked_scores[2].millionths()).size}"
  >
    <thead>
      <tr>
        <td class="corner">
          <h2>"What matters"</h2>
          <small>"Set the points that each one costs, from 0 to 10. At 0 it's ignored."</small>
        </td>
        for method in Method.all {
          <th scope="col" data-method={method.name}>
            <span class="printed">{method.title}</span>
            <small class="instructions">
              {wording.instructions(method.work(state.bin, state.assumptions))}
            </small>
          </th>
        }
      </tr>
    </thead>
    <tbody>
      for criterion in Criterion.all {
        <tr class.ignored={state.weights.get(criterion) == 0}>
          <th scope="row"><WeightSlider criterion={criterion}/></th>
          for method in Method.all { <Part method={method} criterion={criterion}/> }
        </tr>
      }
    </tbody>
    <tfoot>
      <tr>
        <th scope="row">
          <span class="printed">"Score"</span>
          <small>"The three parts, added up. The lowest wins."</small>
          <small class="exchange">{wording.exchange_rate(state.weights)}</small>
        </th>
        for method in Method.all { <Score method={method}/> }
      </tr>
    </tfoot>
  </table>
  <CrewOrders/>
  <p class="sr-only verdict" role="status">{wording.verdict(state.winners)}</p>
}

view CrewOrders() {
  live job = live_plan.latest.jobs.first_where(it => it.id == state.sheet.id)

  if @job is some(job) and job.differs_from_stamp {
    <p
      class="instead"
      class.screen-only={live_plan.is_outdated}
      data-method={job.sole_choice?.name}
    >
      "To fit the hours, the crew is told instead: " <b class="printed">{job.method}</b>
    </p>
  }
}

view WeightSlider(criterion: Criterion) {
  live weight = state.weights.get(criterion)

  <label class="weight">
    <span class="printed">{criterion.title}</span>
    <small><b class="typed">"{@weight}"</b> " per {criterion.unit}"</small>
    <Slider
      class="slider"
      min="0"
      max="10"
      aria-label="Weight of {criterion.title.lower_ascii()}"
      position={@weight}
      on.slide={state.set_weight(criterion, value)}
    />
  </label>
}

view Part(method: Method, criterion: Criterion) {
  live points = part(method, criterion)

  <td data-method={method.name}>
    <div class="line">
      <span class="working">
        <Measure method={method} criterion={criterion}/>
        " " <span class="times">"× {state.weights.get(criterion)}"</span>
      </span>
      <span class="typed part">{written(@points.millionths())}</span>
    </div>
    <div class="bar" style.width="{bar_percent(@points)}%"></div>
  </td>
}

view Measure(method: Method, criterion: Criterion) {
  live estimate = state.contest.estimates.get(method)
  live value = state.bin.unit_value

  match criterion {
    :minutes => {
      <LongFigure text={numbers.minutes(@estimate.minutes)}/> " min"
    }
    :money => {
      <small>
        <LongFigure text={numbers.pieces(@estimate.pieces_at_risk)}/>
        " pieces off at {numbers.price(@value)} "
      </small>
      <LongFigure text="${numbers.exact(state.contest.measure(method, :money, @value))}"/>
    }
    :packs => "{@estimate.packs_opened.with_noun("pack")}"
  }
}

// If it's too long for a line of its own, it breaks after a comma or its decimal point.
view LongFigure(text: Str) {
  live groups = text.replace(",", ", ").replace(".", ". ").words().list().map(it => "{it}")

  <span class="long-figure">
    for i, group in @groups key i { {group} <wbr/> }
  </span>
}

view Score(method: Method) {
  live points = score(method)
  live points_worse = rounding.points_worse(state.contest, method, state.bin.unit_value, @decimals)

  <td data-method={method.name}>
    <div class="printed reminder" aria-hidden="true">{method.short_title}</div>
    <div class="line">
      <span class="typed score">{written(@points.millionths())}</span>
    </div>
    <div class="bar" style.width="{bar_percent(@points)}%"></div>
    <div class="outcome">
      if state.winners.has(method) {
        // A new key brings the stamp down again.
        <Stamp key="{state.sheet.id} {state.winners.is_tie()}"/>
      } else {
        <small><span class="gap">{written(@points_worse)}</span> " points worse"</small>
      }
    </div>
  </td>
}

view Stamp() {
  <strong class="stamp printed" class.tie={state.winners.is_tie()}>
    if state.winners.is_tie() { "Tie" } else { "Count this way" }
  </strong>
}
