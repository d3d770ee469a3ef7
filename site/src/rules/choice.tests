// README.md's choice of task, worked out the plain way. It shares no code with the planner.
import ./day { Day }
import ./ledger { Ledger }
import ./timeline { Activity }
import ./todo { TaskId }

// A minute of a plan, and what has led up to it.
type Situation {
  minute: Int,
  // Each task's minutes, by its id.
  left: List<Int>,
  warm_up: Int,
  // The task that she has picked or worked on most recently, since her last appointment.
  latest: TaskId? = none,
  is_at_work: Bool = false,
}

fn is_clear(day: Day, minute: Int) -> Bool {
  minute < day.agenda.ends_at
    and day.agenda.appointments.all(
      it => it.is_canceled or minute < it.span.start or minute >= it.span.end
    )
}

fn Situation.choice(self, day: Day, start: Int) -> TaskId? {
  var end = @minute
  while is_clear(day, end) { end += 1 }
  room = end - @minute
  if room == 0 { return none }

  minimum = day.agenda.rhythm.minimum_gap
  is_long = @latest is none or room >= minimum
  var candidates = List<(Int, Int, TaskId)>()
  for task in day.agenda.tasks {
    if task.status != :open or @left[task.id] == 0 { continue }
    if task.not_before is some(first) and @minute < first { continue }
    if task.needs_concentration and end - start < minimum { continue }

    fit: Fit = if @warm_up + @left[task.id] <= room {
      :whole
    } else if @warm_up + 10 <= room or (@is_at_work and @latest == task.id) {
      :part
    } else {
      continue
    }

    place = preference(@latest == task.id, task.needs_concentration, is_long, fit) else continue
    candidates.push((place, task.rank, task.id))
  }

  candidates.min().map(it => it.2)
}

type Fit = whole | part

// The lowest goes first, and her list's order settles a tie.
table preference(is_latest: Bool, needs_concentration: Bool, is_long: Bool, fit: Fit) -> Int? {
  true | _     | _     | _      => 1
  _    | true  | true  | _      => 2
  _    | false | _     | :whole => 3
  _    | true  | false | :whole => 4
  _    | false | _     | :part  => 5
  _    | true  | false | :part  => none
}

fn Situation.remember(edit self, activity: Activity) {
  @is_at_work = activity.is_work()
  if activity.is_work() or activity is :appointment(_) { @latest = activity.task_id() }
}

// Checks each minute of the plan that isn't a break. `wanted` is a task that she has picked by hand
// since her last work or appointment, and `begun` is one that she has just gone to work on.
pub fn expect_plain_choices(day: Day, ledger: Ledger, wanted: TaskId?, begun: TaskId?) {
  if not day.has_time_left() { return }

  var situation = Situation {
    minute: day.now(),
    left: day.agenda.tasks.map(task => day.minutes_left(task)),
    warm_up: day.pace().warm_up_left,
  }

  for activity in day.log.minutes { situation.remember(activity) }

  // She may have stepped away, been interrupted or picked a task since the log's last minute.
  if day.mode == :resting or day.was_interrupted_at(day.now()) { situation.is_at_work = false }
  if wanted is some(id) and situation.latest != id {
    (situation.latest, situation.is_at_work) = (id, false)
  }

  if begun is some(id) { situation.remember(:focus(id)) }

  planned = day.plan().minutes
  gap_starts = ledger.gap_starts(day, planned)
  expect day.hours().start == gap_starts[day.log.minutes.size]
  for i, activity in planned {
    if activity != :rest {
      expect activity.task_id() == situation.choice(day, gap_starts[day.log.minutes.size + i])
    }

    situation.remember(activity)
    situation.minute += 1
    if activity is :focus(id) { situation.left[id] -= 1 }
    if activity is :warm_up(_) { situation.warm_up -= 1 }
  }
}
