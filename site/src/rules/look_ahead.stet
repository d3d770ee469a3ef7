// Whether the due tasks can wait for one more period of the usual choice.
part of planner

// They only wait if each would still be finished this many minutes early.
const margin = 15

// A task that isn't finished is due by this time, or sooner.
spec fn Planner.has_task_due_by(self, time: Int, progress: Progress) -> Bool {
  any task in @tasks {
    task.due_by is some(due) and due <= time and progress.left_of(task.id) > 0
  }
}

// Whether each due task would be finished with `spare` minutes in hand, if the next period were
// chosen in this order and the rest went due first.
pub spec fn Planner.meets_due_times(
  self,
  order: Order,
  spare: Int,
  now: Minute,
  progress: Progress,
) -> Bool {
  decreases minutes_in_day - now

  if not @has_task_due_by(minutes_in_day, progress) { return true }
  if not @hours.has(now) or @has_task_due_by(now + spare, progress) { return false }

  activity = @decide_by(order, now, progress)
  next = if activity.is_work() { Order.due_first } else { order }
  @meets_due_times(next, spare, now + 1, @passed(progress, activity))
}

fn Planner.order_at(self, now: Minute, progress: Progress) -> Order {
  require @hours.has(now) and progress.pace.is_possible_at(now)
  claim never panics

  if @next_due(progress) is none { return :usual }

  // The orders agree through a period or a break, which spares most minutes the look ahead.
  is_moot = @decide_by(:usual, now, progress) == @decide_by(:due_first, now, progress)
  if is_moot or @can_due_tasks_wait(now, progress) { :usual } else { :due_first }
}

// Returns the earliest due time of the tasks that aren't finished.
fn Planner.next_due(self, progress: Progress) -> Minute? {
  claim never panics
  claim @is_next_due(result, progress)

  var earliest: Minute? = none
  for task in @tasks {
    if task.due_by is some(due) and progress.left(task) > 0 {
      earliest = min(due, earliest else due)
    }
  }

  earliest
}

fn Planner.can_due_tasks_wait(self, start: Minute, take progress: Progress) -> Bool {
  require @hours.has(start) and progress.pace.is_possible_at(start)
  claim never panics
  claim result == @meets_due_times(:usual, promised.margin, start, old progress)

  var order = Order.usual, next_due = @next_due(progress)
  for now in start..@hours.end {
    invariant progress.pace.is_possible_at(now) and @is_next_due(next_due, progress)
    invariant @meets_due_times(order, promised.margin, now, progress)
      == @meets_due_times(:usual, promised.margin, start, old progress)

    due = next_due else return true
    if now >= due - margin { return false }

    activity = @decide_by(order, now, progress)
    @pass(edit progress, activity)

    // Going due first leaves a period alone once it has begun, so it can take over straight away.
    if activity.is_work() { order = :due_first }
    if activity is :focus(id) and progress.minutes_left.get(id) == 0 {
      next_due = @next_due(progress)
    }
  }

  next_due is none
}
