// The notice that offers to undo a paste or a removal.
import widgets/toasts
import ./state

// However the notice goes, the history hears of it, so that it can forget the step.
pub action show(news: Text, step: Int, duration: Duration) {
  overlap if running

  if await toasts.show_with_button(news, "Undo", duration: duration) {
    state.undo(step)
  } else {
    state.let_stand(step)
  }
}
