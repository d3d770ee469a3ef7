// Whether the due tasks can wait for one more period of the usual choice.
part of planner

// They only wait if each would still be finished this many minutes early.
const margin = 15

// Returns the earliest due time of the tasks that aren't finished.
fn Planner.next_due(self, progress: Progress) -> Minute? {
  var earliest: Minute? = none
  for task in @tasks {
    if task.due_by is some(due) and progress.left(task) > 0 {
      earliest = min(due, earliest else due)
    }
  }

  earliest
}

// Going due first leaves a period that has begun alone, so it can take over after one minute of it.
fn Order.after(self, activity: Activity) -> Order {
  if activity.is_work() { :due_first } else { self }
}

fn Planner.can_due_tasks_wait(self, start: Minute, take progress: Progress) -> Bool {
  require @hours.has(start)

  var order = Order.usual, next_due = @next_due(progress)
  for now in start..@hours.end {
    due = next_due else return true
    if now >= due - margin { return false }

    activity = @decide_by(order, now, progress)
    @pass(edit progress, activity)
    order = order.after(activity)
    if activity is :focus(id) and progress.minutes_left.get(id) == 0 {
      next_due = @next_due(progress)
    }
  }

  next_due is none
}
