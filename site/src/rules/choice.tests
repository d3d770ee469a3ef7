// README.md's choice of task, worked out the plain way. It shares no code with the planner, but
// for which of two overlapping appointments has a minute.
import ./calendar { appointment_at }
import ./day { Day }
import ./ledger { Ledger }
import ./minutes { Minute }
import ./timeline { Activity }
import ./todo { TaskId }

// A minute of a plan, and what has led up to it.
type Situation {
  minute: Int,
  // Each task's minutes, by its id.
  left: List<Int>,
  warm_up: Int,
  // The task that she has picked or worked on most recently, since her last appointment.
  latest: TaskId? = none,
  is_at_work: Bool = false,
  // The rest that's owed, in parts of a minute as the ledger counts them.
  owed: Int,
  // She's on a break, or has just left an appointment.
  is_away: Bool = false,
  put_off_until: Int,
  gap_start: Int,
  // The minutes in a row that she has waited with no rest owed.
  waited: Int = 0,
}

// Returns when she begins to get ready for each appointment that needs it, and when that one
// begins.
fn times_to_get_ready(day: Day) -> List<(Int, Int)> {
  meetings = day.agenda.appointments.filter(it => not it.is_canceled and not it.is_restful)
  meetings.map(it => (it.span.start - day.agenda.rhythm.get_ready, Int(it.span.start)))
}

fn is_clear(day: Day, minute: Int) -> Bool {
  minute < day.agenda.ends_at
    and times_to_get_ready(day).all(((from, to)) => minute < from or minute >= to)
    and day.agenda.appointments.all(
      it => it.is_canceled or minute < it.span.start or minute >= it.span.end
    )
}

fn Situation.choice(self, day: Day, is_due_first: Bool) -> TaskId? {
  if not is_clear(day, @minute) { return none }

  starts =
    day.agenda.appointments.filter_map(it => if it.is_canceled { none } else { it.span.start })
  stops = starts.map(it => Int(it)) + times_to_get_ready(day).map(it => it.0)
  end = min(stops.filter(it => it > @minute).min() else day.agenda.ends_at, day.agenda.ends_at)
  room = end - @minute
  minimum = day.agenda.rhythm.minimum_gap
  is_long = @latest is none or room >= minimum
  var candidates = List<(Int, Int, TaskId)>(), due = List<(Int, Int, TaskId)>()
  for task in day.agenda.tasks {
    if task.status != :open or @left[task.id] == 0 { continue }
    if task.not_before is some(first) and @minute < first { continue }
    if task.needs_concentration and end - @gap_start < minimum { continue }

    fit: Fit = if @warm_up + @left[task.id] <= room {
      :whole
    } else if @warm_up + 10 <= room or (@is_at_work and @latest == task.id) {
      :part
    } else {
      continue
    }

    if @is_at_work and @latest == task.id { return task.id }
    if is_due_first and task.due_by is some(time) { due.push((time, task.rank, task.id)) }

    place = preference(@latest == task.id, task.needs_concentration, is_long, fit) else continue
    candidates.push((place, task.rank, task.id))
  }

  (due.min() else candidates.min()).map(it => it.2)
}

// Returns the chosen task, unless a break has to come first.
fn Situation.work(self, day: Day, is_due_first: Bool) -> TaskId? {
  id = try @choice(day, is_due_first)
  is_going_on = @is_at_work and @latest == id
  if @owed == 0 or @minute + (if is_going_on { 1 } else { 10 }) <= @put_off_until { return id }

  rhythm = day.agenda.rhythm
  length = if is_going_on { 1 } else { @warm_up + min(10, @left[id]) }
  if @is_away or @owed + length * rhythm.rest > rhythm.focus * rhythm.rest { none } else { id }
}

// Returns how early the due tasks would be at the least, or none if one wouldn't be finished.
fn Situation.least_early(take self, day: Day, usual_periods: Int) -> Int? {
  due = day.agenda.tasks.filter(it => it.status == :open and it.due_by is not none)
  var least = 9999, periods = 0
  while due.any(it => @left[it.id] > 0) {
    if @minute == day.agenda.ends_at { return none }

    is_in_period = @is_at_work and @work(day, false) == @latest
    task = @work(day, periods >= usual_periods and not is_in_period)
    if task is not none and not is_in_period { periods += 1 }
    @spend(day, task)
    if task is some(id) and @left[id] == 0 and day.agenda.tasks[id].due_by is some(time) {
      least = min(least, time - @minute)
    }
  }

  least
}

fn Situation.planned_task(self, day: Day) -> TaskId? {
  (usual, urgent) = (@work(day, false), @work(day, true))
  if usual == urgent or (@least_early(day, 1) else 0) >= 15 { usual } else { urgent }
}

// Gives a minute to this task, or else to an appointment or to time away.
fn Situation.spend(edit self, day: Day, task: TaskId?) {
  rhythm = day.agenda.rhythm
  booked = appointment_at(day.agenda.appointments, Minute(@minute))
  is_taken = not is_clear(day, @minute)
  is_off = task is none and not is_taken
  @waited = if is_off and @owed == 0 { @waited + 1 } else { 0 }
  is_opening = is_off and @owed > 0 and @gap_start == @minute
  @is_away = task is none and (is_taken or @owed > 0)
  @minute += 1
  if is_opening or @waited >= 10 or is_taken { @gap_start = @minute }
  if is_off or booked?.is_restful == true { @owed = max(0, @owed - rhythm.focus) }

  @is_at_work = task is not none
  if not is_off { @latest = task }
  id = task else return
  @owed += rhythm.rest
  if @warm_up > 0 { @warm_up -= 1 } else { @left[id] -= 1 }
}

type Fit = whole | part

// The lowest goes first, and her list's order settles a tie.
table preference(is_latest: Bool, needs_concentration: Bool, is_long: Bool, fit: Fit) -> Int? {
  true | _     | _     | _      => 1
  _    | true  | true  | _      => 2
  _    | false | _     | :whole => 3
  _    | true  | false | :whole => 4
  _    | false | _     | :part  => 5
  _    | true  | false | :part  => none
}

fn Situation.remember(edit self, activity: Activity) {
  @is_at_work = activity.is_work()
  @is_away = activity is :rest | :appointment(_)
  if activity.is_work() or activity is :appointment(_) { @latest = activity.task_id() }
}

// Checks each minute of the plan. `wanted` is a task that she has picked by hand since her last
// work or appointment, and `begun` is one that she has just gone to work on.
pub fn expect_plain_choices(
  day: Day,
  ledger: Ledger,
  wanted: TaskId?,
  begun: TaskId?,
  put_off_until: Int,
) {
  if not day.has_time_left() { return }

  planned = day.plan().minutes
  gap_starts = ledger.gap_starts(day, planned)
  owed = ledger.parts_owed(day)
  logged = day.log.minutes.size
  var situation = Situation {
    minute: day.now(),
    left: day.agenda.tasks.map(task => day.minutes_left(task)),
    warm_up: day.pace().warm_up_left,
    owed: owed[logged],
    put_off_until,
    gap_start: gap_starts[logged],
  }

  for i, activity in day.log.minutes {
    situation.remember(activity)
    situation.waited = if activity == :rest and owed[i] == 0 { situation.waited + 1 } else { 0 }
  }

  // She may have stepped away, been interrupted or picked a task since the log's last minute.
  if day.mode == :resting or day.was_interrupted_at(day.now()) { situation.is_at_work = false }
  if day.mode == :working or day.was_interrupted_at(day.now()) { situation.is_away = false }
  if wanted is some(id) and situation.latest != id {
    (situation.latest, situation.is_at_work, situation.is_away) = (id, false, false)
  }

  if begun is some(id) { situation.remember(:focus(id)) }
  if day.mode == :resting { situation.is_away = true }

  expect day.hours().start == gap_starts[logged]
  for i, activity in planned {
    expect situation.gap_start == gap_starts[logged + i]
    expect activity.task_id() == situation.planned_task(day)
    situation.spend(day, activity.task_id())
  }
}
