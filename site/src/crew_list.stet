// The last sheet, which tells the crew how to count every bin on the board.
import icons { Icon }
import extra/data_table
import ./jobs { Job }
import ./live_plan
import ./plan_summary { PlanSummary }
import ./state

// The page can't redraw while a handler is printing it, so it has to be ready beforehand.
pub fn print_sheets() {
  claim before Window.print() { state.stop_trying() called and live_plan.catch_up() called }

  state.stop_trying()
  live_plan.catch_up()
  await next_draw()
  Window.print()
}

fn open_sheet(id: Int) {
  state.open(id)
  Window.focus("count-sheet")
  Window.scroll_to("count-sheet")
}

pub view CrewList() {
  live columns = [
    data_table.column("stop", "Location"),
    data_table.column("item", "Bin"),
    data_table.column("method", "Method"),
    data_table.column("steps", "Work to expect", sortable: false),
    data_table.column("counted", "Counted", sortable: false, has_data: false),
  ]
  live table = data_table.table(live_plan.latest.jobs, job => "{job.id}", @columns, is_paged: false)

  <section class="paper crew" class.outdated={live_plan.is_outdated} aria-label="Crew list">
    <header class="heading">
      <h2>"Crew list"</h2>
      if live_plan.is_outdated { <p class="note updating">"Updating the plan…"</p> }
      <button class="small screen-only" on.click={await print_sheets()}>
        <Icon name={icons.printer}/>"Print the sheets"
      </button>
    </header>
    <PlanSummary/>
    <data_table.Table table={@table} label="How to count each bin" class="jobs">
      // The table's own body draws only the rows near the window, and paper needs them all.
      view body() {
        for index, position in @table.positions key position {
          row = @table.row_at(position) else continue
          <data_table.TableRow table={@table} index={index} row={row} cell={Cell}/>
        }
      }
    </data_table.Table>
  </section>
}

view Cell(job: Job, field: Text) {
  match field {
    "stop" => <span class="typed location">{job.location}</span>
    "item" => <div>
      <button class="link typed item" on.click={open_sheet(job.id)}>{job.item}</button>
      <small class="stock">{job.stock}</small>
    </div>
    "method" => <div>
      <span class="printed method" data-method={job.sole_choice?.name}>{job.method}</span>
      if job.differs_from_stamp { <small class="to-fit">"To fit the hours"</small> }
    </div>
    "steps" => <span class="steps">{job.steps}</span>
    else => <span class="blank"></span>
  }
}
