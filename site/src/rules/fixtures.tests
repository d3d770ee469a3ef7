// What the tests of the rules share. Their days start at minute 0 and have the usual rhythm, which
// is 50 minutes of focus to 10 of rest, with a minimum gap of 45 and a warm-up of 5.
import ./agenda { Agenda, Change }
import ./calendar { Appointment, GetReadyLength }
import ./day { Day }
import ./minutes { Minute, Span }
import ./pace { Rhythm }
import ./timeline { Timeline }
import ./todo { Estimate, Task, TaskId }

pub fn small(title: Str, estimate: Estimate) -> Task { Task { title, estimate } }

pub fn deep(title: Str, estimate: Estimate) -> Task {
  Task { title, estimate, needs_concentration: true }
}

pub fn not_before(minute: Minute, task: Task) -> Task { Task { ..task, not_before: minute } }

pub fn due_by(minute: Minute, task: Task) -> Task { Task { ..task, due_by: minute } }

pub fn call(start: Minute, end: Minute) -> Appointment {
  Appointment { title: "call", span: Span { start, end } }
}

pub fn lunch(start: Minute, end: Minute) -> Appointment {
  Appointment { ..call(start, end), is_restful: true }
}

pub fn started_day(length: Minute, tasks: [Task], appointments: [Appointment]) -> Day {
  var agenda = Agenda()
  agenda.apply(:set_end(length))
  for task in tasks { agenda.apply(:add_task(task)) }
  for appointment in appointments { agenda.apply(:add_appointment(appointment)) }
  var day = Day(agenda)
  day.apply(:start, 0)
  day
}

// Says what each stretch is and how long it lasts, as in "mail 30, break 6".
pub fn describe(timeline: Timeline, tasks: [Task]) -> Text {
  var parts = List<Text>()
  for stretch in timeline.stretches() {
    name: Text = match stretch.activity {
      :focus(id) => tasks[id].title
      :warm_up(_) => "warm-up"
      :rest => "break"
      :appointment(_) => "call"
      :get_ready(_) => "get ready"
      :interruption => "interruption"
      :free => "free"
    }

    parts.push("{name} {stretch.span.length()}")
  }

  parts.join(", ")
}

pub fn logged(day: Day) -> Text { describe(day.log, day.agenda.tasks) }

pub fn planned(day: Day) -> Text { describe(day.plan(), day.agenda.tasks) }

// It's a started day, on which she stops work this many minutes before each appointment.
pub fn getting_ready(minutes: GetReadyLength, take day: Day) -> Day {
  day.apply(:change(:set_rhythm(Rhythm { get_ready: minutes })), 0)
  day
}

// Each way for a task to stop being open.
pub fn ways_to_close(id: TaskId) -> List<Change> {
  [:set_status(id, :done), :set_status(id, :postponed), :remove_task(id)]
}
