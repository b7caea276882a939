// The toasts that say what Undo would do. A toast with a button goes when the task that shows it
// stops, so each has a row of its own here, which draws nothing.
import widgets/toasts
import ../state/notices { Notice }

pub view NoticeToasts() {
  for notice in notices.shown { <NoticeToast notice={notice}/> }
}

view NoticeToast(notice: Notice) {
  live text = if notice.steps_since == 0 { "{notice.news} {notice.of_undo}" } else { notice.news }

  task show {
    restart on @text

    id = notice.id
    _ = await toasts.show_with_button(@text, "OK", duration: notice.duration)
    notices.withdraw(it => it.id == id)
  }
}
