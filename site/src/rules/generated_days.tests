// Generates days, and all that she can do in them, for the properties in day.tests.
import ./agenda { Change }
import ./calendar { Appointment }
import ./day { Command, Day }
import ./fixtures { call, started_day }
import ./minutes { Minute, Span, minutes_in_day }
import ./pace { Rhythm }
import ./timeline { Activity }
import ./todo { Status, Task }

// These ranges are small so that generated tasks, appointments and commands run into each other.
pub type Length = Int where 1 <= it <= 70
pub type Start = Int where 0 <= it <= 200
pub type FewIds = Int where 0 <= it <= 3

type Leeway = Int where 1 <= it <= 300
pub type Times { not_before: Start?, due_after: Leeway? }

fn Times.set_on(self, task: Task) -> Change {
  due_by = @due_after.map(leeway => Minute((@not_before else 0) + leeway))
  :edit_task(task, Task { ..task, not_before: @not_before, due_by })
}

// The times are for the first few tasks, so that some days have none.
pub fn generated_day(tasks: [(Length, Bool)], calls: [(Start, Length)], times: [Times]) -> Day {
  var day = started_day(
    240,
    tasks.map(((estimate, needs_concentration)) => Task {
      title: "",
      estimate,
      needs_concentration,
    }),
    calls.map(((start, length)) => call(start, start + length)),
  )

  for id in 0..min(tasks.size, times.size) {
    day.apply(:change(times[id].set_on(day.agenda.tasks[id])), 0)
  }

  day
}

pub type Pause = Int where 0 <= it <= 11
pub type Owner = task(FewIds) | rest | appointment(FewIds) | interruption

// Everything that she can do once the day has started.
pub type Step =
  | resume
  | step_away
  | interrupt
  | pick(FewIds)
  | add_task(estimate: Length, needs_concentration: Bool)
  | edit_task(id: FewIds, estimate: Length, needs_concentration: Bool)
  | set_times(FewIds, Times)
  | move_to_top(FewIds)
  | finish_task(FewIds)
  | untick(FewIds)
  | mark(FewIds, Status)
  | book(Length)
  | move_appointment(id: FewIds, start: Start, length: Length, is_restful: Bool)
  | cancel(FewIds)
  | set_rhythm(Rhythm)
  | end_in(Start)
  | correct_latest(FewIds?)
  | correct(ago: Length, length: Length, owner: Owner)
  | finish
  | reopen_after(Pause)

fn span_from(start: Int, length: Length) -> Span {
  first = start.clamp(0, minutes_in_day - 1)
  Span { start: first, end: min(first + length, minutes_in_day) }
}

fn Owner.activity(self) -> Activity {
  match self {
    :task(id) => :focus(id)
    :rest => :rest
    :appointment(id) => :appointment(id)
    :interruption => :interruption
  }
}

// She may edit a task that isn't there, as a dialog from the day before would.
fn task_in(day: Day, id: FewIds) -> Task {
  day.agenda.tasks.get(id) else Task { id, title: "", estimate: 1 }
}

fn Step.command(self, day: Day) -> Command {
  now = day.now()
  match self {
    :resume => :resume
    :step_away => :step_away
    :interrupt => :interrupt
    :pick(id) => :pick(id)
    :add_task(estimate, needs_concentration) =>
      :change(:add_task(Task { title: "", estimate, needs_concentration }))
    :edit_task(id, estimate, needs_concentration) =>
      :change(:edit_task(task_in(day, id), Task { title: "", estimate, needs_concentration }))
    :set_times(id, times) => :change(times.set_on(task_in(day, id)))
    :move_to_top(id) =>
      :change(:reorder(day.agenda.listed_tasks().map(it => it.id).sorted_by(it => it != id)))
    :finish_task(id) => :change(:tick(id))
    :untick(id) => :change(:untick(id))
    :mark(id, :removed) => :change(:remove_task(id))
    :mark(id, status) => :change(:set_status(id, status))
    :book(delay) =>
      :change(:add_appointment(Appointment { title: "", span: span_from(now + delay, 10) }))
    :move_appointment(id, start, length, is_restful) =>
      :change(:edit_appointment(Appointment { ..call(start, start + length), id, is_restful }))
    :cancel(id) => :change(:edit_appointment(Appointment { ..call(0, 1), id, is_canceled: true }))
    :set_rhythm(rhythm) => :change(:set_rhythm(rhythm))
    :end_in(length) => :change(:set_end(later_by(length, day)))
    :correct_latest(task) =>
      :correct(span_from(now - 1, 2), task.map(id => Activity.focus(id)) else :rest)
    :correct(ago, length, owner) => :correct(span_from(now - ago, length), owner.activity())
    :finish => :finish
    :reopen_after(_) => :reopen
  }
}

pub fn later_by(minutes: Int, day: Day) -> Minute { min(day.now() + minutes, minutes_in_day) }

pub fn take_step(edit day: Day, step: Step) {
  // Few runs would reopen a day if they had to finish it by chance first.
  if step is :reopen_after(pause) {
    day.apply(:finish, day.now())
    return day.apply(:reopen, later_by(pause, day))
  }

  day.apply(step.command(day), day.now())
}
