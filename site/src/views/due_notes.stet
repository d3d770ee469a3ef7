// What a task's row and the timer say about finishing by a due time.
import ../rules/forecast { Forecast, first_at_risk }
import ../rules/todo { Task }
import ../today
import ./wording { length_text, time_text }

pub view FinishNote(task: Task) {
  forecast = Forecast.of(task, today.day, today.plan) else return

  <small class="finish" class.warning={forecast is not :in_time(_)}>
    match forecast {
      :in_time(finish) => "Finishes at {time_text(finish)}"
      :late(finish, by) => "Finishes at {time_text(finish)}, {length_text(by)} late"
      :unfinished => "Won't be finished today"
    }
  </small>
}

// This is no part of the timer's advice, which chimes when it changes, as lateness can each minute.
pub view DueWarning() {
  task = first_at_risk(today.day, today.plan) else return
  due = task.due_by else return

  <p class="alert warning due-warning" role="note">
    "{task.title} is due by {time_text(due)}, and "
    if Forecast.of(task, today.day, today.plan) is some(:late(_, by)) {
      "will be {length_text(by)} late."
    } else {
      "won't be finished today."
    }
  </p>
}
