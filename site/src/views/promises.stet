// The toasts that say what Undo would do. A toast with a button goes when the task that shows it
// stops, so each has a row of its own here, which draws nothing.
import widgets/toasts
import ../state/notices { Promise }

pub view Promises() {
  for promise in notices.promises { <PromiseToast promise={promise}/> }
}

view PromiseToast(promise: Promise) {
  live text = if promise.steps_since == 0 {
    "{promise.news} {promise.of_undo}"
  } else {
    promise.news
  }

  task show {
    restart on @text

    id = promise.id
    _ = await toasts.show_with_button(@text, "OK", duration: promise.duration)
    notices.withdraw(it => it.id == id)
  }
}
