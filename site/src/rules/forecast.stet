// When the plan finishes each due task, and whether that's in time.
import ./day { Day }
import ./minutes { Minute }
import ./timeline { Timeline }
import ./todo { Task, TaskId, earliest_due }

pub type Forecast = in_time(finish: Minute) | late(finish: Minute, by: Int) | unfinished

// The task is open, and the plan doesn't give it all that it has left by its due time.
spec fn is_missed(task: Task, day: Day, plan: Timeline) -> Bool {
  due = task.due_by else return false
  task.status == :open and plan.focus_before(due, task.id) < day.minutes_left(task)
}

// Only an open task with a due time has one.
pub fn Forecast.of(task: Task, day: Day, plan: Timeline) -> Forecast? {
  claim (result is none) == (task.status != :open or task.due_by is none)
  claim (result is some(:late(_, _) | :unfinished)) == is_missed(task, day, plan)

  spec left = day.minutes_left(task)
  claim if result is some(:in_time(finish) | :late(finish, _)) {
    plan.focus_before(finish - 1, task.id) < left <= plan.focus_before(finish, task.id)
  }

  claim if result is some(:late(finish, by)) { task.due_by == finish - by }
  claim if result is some(:unfinished) { plan.minutes_of(:focus(task.id)) < left }

  if task.status != :open { return none }

  due = try task.due_by
  finish = finish_of(task.id, day.minutes_left(task), plan) else return :unfinished
  if finish <= due { :in_time(finish) } else { :late(finish, finish - due) }
}

// Returns when the plan has given a task all the minutes that it has left.
fn finish_of(id: TaskId, left: Size, plan: Timeline) -> Minute? {
  require left > 0
  claim every time: Int {
    (plan.focus_before(time, id) >= left) == (result is some(finish) and finish <= time)
  }

  var focused = 0
  for i, activity in plan.minutes {
    invariant focused == plan.minutes[..i].count(it => it == :focus(id)) and focused < left

    if activity != :focus(id) { continue }
    focused += 1
    if focused == left { return plan.start + i + 1 }
  }

  none
}

fn has_warning(task: Task, day: Day, plan: Timeline) -> Bool {
  Forecast.of(task, day, plan) is some(:late(_, _) | :unfinished)
}

// Returns the earliest due of the tasks that won't be in time.
pub fn first_at_risk(day: Day, plan: Timeline) -> Task? {
  claim if result is some(named) { day.agenda.tasks.has(named) and is_missed(named, day, plan) }
  claim every task in day.agenda.tasks {
    if is_missed(task, day, plan) and task.due_by is some(due) {
      result?.due_by is some(named) and named <= due
    }
  }

  earliest_due(day.agenda.open_tasks().filter(task => has_warning(task, day, plan)))
}
