// The end of a day: how her estimates did, and what goes on to tomorrow.
import ./agenda { Agenda }
import ./calendar { Appointment }
import ./day { Day }
import ./promised
import ./timeline { Timeline }
import ./todo { Task, TaskId, extension }

// `spent` includes `warm_up`.
pub data Outcome { task: Task, spent: Size, warm_up: Size, verdict: Verdict? }

// How a task did by its due time.
pub type Verdict = in_time | late(by: Int) | unfinished

// A done task was finished when its last logged minute ended, and not when she ticked it.
fn verdict_on(task: Task, log: Timeline) -> Verdict? {
  claim (result is none)
    == (task.due_by is none or (task.status == :done and log.minutes_on(task.id) == 0))
  claim (result is some(:unfinished)) == (task.due_by is not none and task.status != :done)
  claim if task.status == :done and task.due_by is some(due) {
    every i, activity in log.minutes {
      is_last = every later in i + 1..log.minutes.size { log.minutes[later].task_id() != task.id }
      lateness = log.start + i + 1 - due
      if activity.task_id() == task.id and is_last {
        if lateness > 0 {
          result is some(:late(by)) and by == lateness
        } else {
          result is some(:in_time)
        }
      }
    }
  }

  due = try task.due_by
  if task.status != :done { return :unfinished }

  finish = log.start + (try log.minutes.find_last_where(it => it.task_id() == task.id)) + 1
  if finish <= due { :in_time } else { :late(finish - due) }
}

// Returns how far a task ran over its estimate. An unfinished one can't be said to be under it.
pub fn Outcome.difference(self) -> Int? {
  if @task.status == :done or @spent > @task.estimate { @spent - @task.estimate } else { none }
}

// A task that she removed is still listed if it took any time, or was done by then.
pub fn outcomes(day: Day) -> List<Outcome> {
  claim every it in result { it.spent == day.log.minutes_on(it.task.id) }
  claim every it in result { it.verdict == verdict_on(it.task, day.log) }
  claim every task in day.agenda.tasks {
    if task.status == :done or day.log.minutes_on(task.id) > 0 {
      any it in result { it.task == task }
    }
  }

  all = day.agenda.tasks.map(task => outcome_of(task, day))
  shown = all.filter(it => it.task.removal() != :while_unfinished or it.spent > 0)
  shown.sorted_by(it => it.task.rank)
}

fn outcome_of(task: Task, day: Day) -> Outcome {
  Outcome {
    task,
    spent: day.log.minutes_on(task.id),
    warm_up: day.log.minutes_of(:warm_up(task.id)),
    verdict: verdict_on(task, day.log),
  }
}

// Removing a task never changes whether she finished it or any other, or how that did against its
// estimate and its due time.
pub proof fn removing_keeps_outcomes(before: Day, after: Day, removed: TaskId, id: TaskId) {
  require after.agenda.follows_from(before.agenda, :remove_task(removed))
  require after.log == before.log and id < before.agenda.tasks.size

  spec was = outcome_of(before.agenda.tasks[id], before)
  spec now = outcome_of(after.agenda.tasks[id], after)
  claim (now.task.status == :done) == (was.task.status == :done)
  claim now.task.estimate == was.task.estimate and now.spent == was.spent
  claim now.difference() == was.difference() and now.verdict == was.verdict
}

// The totals for the tasks that she finished.
pub data Accuracy { tasks: Size, estimated: Int, spent: Int } where estimated > 0

// A task that was ticked off without being timed says nothing about her estimates.
pub fn Accuracy.of(day: Day) -> Accuracy? {
  timed = outcomes(day).filter(it => it.task.status == :done and it.spent > 0)
  if timed.is_empty() { return none }
  Accuracy {
    tasks: timed.size,
    estimated: timed.sum(it => it.task.estimate),
    spent: timed.sum(it => it.spent),
  }
}

// Returns how far off the estimates were, in either direction, to the nearest percent.
pub fn Accuracy.percent_off(self) -> Int {
  ((@spent - @estimated).abs() * 200 + @estimated) / (@estimated * 2)
}

// Tomorrow begins with what's left of the unfinished tasks, and the daily appointments.
pub fn tomorrow(day: Day) -> Day {
  claim result.mode == :planning and result.log.minutes.is_empty()
  claim result.agenda.rhythm == day.agenda.rhythm and result.agenda.ends_at == day.usual_end

  claim every task in result.agenda.tasks { task.not_before is none and task.due_by is none }

  // Nothing that she still has to do is lost, and a task that has used its estimate gets ten
  // minutes.
  claim every task in day.agenda.tasks {
    left = task.estimate - day.log.minutes.count(it => it == :focus(task.id))
    if task.status is :open | :postponed {
      any it in result.agenda.tasks {
        it == Task {
          ..task,
          id: it.id,
          rank: it.rank,
          estimate: if left > 0 { left } else { promised.extension },
          status: :open,
          not_before: none,
          due_by: none,
        }
      }
    }
  }

  claim every appointment in day.agenda.appointments {
    if appointment.daily is some(span) {
      any it in result.agenda.appointments {
        it == Appointment { ..appointment, id: it.id, span, is_canceled: false, added_from: none }
      }
    }
  }

  var agenda = Agenda()
  agenda.apply(:set_rhythm(day.agenda.rhythm))
  agenda.apply(:set_end(day.usual_end))
  for task in day.agenda.listed_tasks() {
    if task.status == :done { continue }
    focused = day.log.minutes_of(:focus(task.id))
    estimate = if focused < task.estimate { task.estimate - focused } else { extension }
    carried = Task { ..task, estimate, status: :open, not_before: none, due_by: none }
    agenda.apply(:add_task(carried))
  }

  for appointment in day.agenda.appointments {
    span = appointment.daily else continue
    usual = Appointment { ..appointment, span, is_canceled: false, added_from: none }
    agenda.apply(:add_appointment(usual))
  }

  Day(agenda)
}
