// Keeps the crew's plan in step with what's saved. A long aisle is planned in a worker, so that
// typing doesn't wait for it, and its last plan stays on show meanwhile.
import worker
import ./plan { Plan }
import ./state

// At the worst, this many bins take about one frame to plan.
const most_planned_at_once = 20

var planned_board = state.board
pub var latest = Plan(state.board)

pub live is_outdated = @planned_board != state.board

pub fn catch_up() {
  if @is_outdated { (@planned_board, @latest) = (state.board, Plan(state.board)) }
}

task follow_changes {
  restart on state.board

  board = state.board
  if @is_outdated and board.sheets.size > most_planned_at_once {
    // Another key may be on its way.
    await sleep(100ms)
    if await worker.run(() => Plan(board)) is some(found) {
      (@planned_board, @latest) = (board, found)
    }
  }

  catch_up()
}

// Printing can't wait for a worker.
task print_the_current_plan {
  run while @is_outdated

  await Window.wait_for(["beforeprint"])
  catch_up()
}
