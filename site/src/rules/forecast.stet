// When the plan finishes each due task, and whether that's in time.
import ./day { Day }
import ./minutes { Minute }
import ./timeline { Timeline }
import ./todo { Task, TaskId, earliest_due }

pub type Forecast = in_time(finish: Minute) | late(finish: Minute, by: Int) | unfinished

// Only an open task with a due time has one.
pub fn Forecast.of(task: Task, day: Day, plan: Timeline) -> Forecast? {
  if task.status != :open { return none }

  due = try task.due_by
  finish = finish_of(task.id, day.minutes_left(task), plan) else return :unfinished
  if finish <= due { :in_time(finish) } else { :late(finish, finish - due) }
}

// Returns when the plan has given a task all the minutes that it has left.
fn finish_of(id: TaskId, left: Size, plan: Timeline) -> Minute? {
  var focused = 0
  for i, activity in plan.minutes {
    if activity != :focus(id) { continue }
    focused += 1
    if focused == left { return plan.start + i + 1 }
  }

  none
}

fn has_warning(task: Task, day: Day, plan: Timeline) -> Bool {
  Forecast.of(task, day, plan) is some(:late(_, _) | :unfinished)
}

// Returns the earliest due of the tasks that won't be in time.
pub fn first_at_risk(day: Day, plan: Timeline) -> Task? {
  earliest_due(day.agenda.open_tasks().filter(task => has_warning(task, day, plan)))
}
