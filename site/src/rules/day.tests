import ./calendar { Appointment, GetReadyLength }
import ./choice { expect_plain_choices }
import ./cue { Cue }
import ./fixtures {
  call, deep, getting_ready, logged, lunch, not_before, planned, small, started_day,
}
import ./ledger { Ledger }
import ./pace { Rhythm }
import ./todo { Status }

test "a timer that's left alone books one focus period, and stops when the day ends" {
  var day = started_day(300, [deep("essay", 200)], [call(100, 130)])
  day.advance(1000)
  expect logged(day) == "essay 50, break 50, call 30, break 170"
  expect day.mode == :finished
}

test "a clock that's set back loses nothing" {
  var day = started_day(300, [small("mail", 30)], [])
  day.advance(20)
  day.apply(:step_away, 5)
  expect logged(day) == "mail 20"
}

test "after an interruption she warms up, and goes on with the same task" {
  var day = started_day(90, [deep("essay", 40), small("mail", 20)], [])
  day.apply(:interrupt, 20)
  day.apply(:resume, 27)
  expect logged(day) == "essay 20, interruption 7"
  expect planned(day) == "warm-up 5, essay 20, break 9, mail 20, break 4, free 5"
}

test "an interruption that leaves too short a gap moves concentration to the next long one" {
  var day = started_day(140, [deep("essay", 50), small("mail", 20)], [call(60, 90)])
  day.apply(:interrupt, 10)
  day.apply(:resume, 16)
  expect planned(day) == "warm-up 5, mail 20, break 7, free 12, call 30, essay 40, break 8, free 2"
}

test "an interruption of a few seconds still costs a warm-up" {
  var day = started_day(300, [small("mail", 30)], [])
  day.apply(:interrupt, 10)
  day.apply(:resume, 10)
  day.advance(20)
  expect logged(day) == "mail 10, warm-up 5, mail 5"
}

test "an interruption of a few seconds still cuts the gap short" {
  var day = started_day(60, [deep("essay", 50)], [])
  day.apply(:interrupt, 20)
  day.apply(:resume, 20)
  expect planned(day) == "break 4, free 36"
}

test "correcting all of an interruption takes it back, before or after she says that she's back" {
  var day = started_day(60, [deep("essay", 50)], [])
  day.apply(:interrupt, 20)
  correction = Command.correct(Span { start: 20, end: 25 }, :focus(0))
  for command in each([correction, :resume], [:resume, correction]) { day.apply(command, 25) }
  expect planned(day) == "essay 25, break 10"
}

test "taking back one interruption leaves an earlier one of a few seconds in force" {
  var day = started_day(60, [deep("essay", 50), small("mail", 20)], [])
  for (command, now) in [(Command.interrupt, 20), (:resume, 20), (:interrupt, 22), (:resume, 23)] {
    day.apply(command, now)
  }

  day.apply(:correct(Span { start: 22, end: 23 }, :rest), 23)
  expect not day.can_pick(0)
  expect planned(day).starts_with("warm-up 3, mail 20,")
}

test "saving a warm-up's row as it stands doesn't take back an interruption of a few seconds" {
  var day = started_day(60, [deep("essay", 50), small("mail", 20)], [])
  day.apply(:interrupt, 20)
  day.apply(:resume, 20)
  day.apply(:correct(Span { start: 20, end: 22 }, :warm_up(1)), 22)
  expect logged(day) == "essay 20, warm-up 2"
  expect not day.can_pick(0)
  expect planned(day).starts_with("warm-up 3, mail 20,")
}

test "giving its warm-up to her task does take back an interruption of a few seconds" {
  var day = started_day(60, [deep("essay", 50), small("mail", 20)], [])
  day.apply(:interrupt, 20)
  day.apply(:resume, 20)
  day.apply(:correct(Span { start: 20, end: 22 }, :focus(0)), 22)
  expect planned(day) == "essay 28, break 10"
}

test "coming back from an interruption doesn't put off a break that's due" {
  var day = started_day(80, [small("mail", 100)], [])
  day.apply(:interrupt, 50)
  day.apply(:resume, 53)
  expect planned(day) == "break 10, warm-up 5, mail 12"
}

test "an appointment ends an interruption, and the warm-up waits" {
  var day = started_day(45, [small("mail", 10)], [call(20, 30)])
  day.apply(:interrupt, 5)
  day.advance(35)
  expect logged(day) == "mail 5, interruption 15, call 10, break 5"
  expect planned(day) == "warm-up 5, mail 5"
}

test "time away counts toward the next break" {
  var day = started_day(84, [small("mail", 100)], [])
  day.apply(:step_away, 30)
  day.apply(:resume, 34)
  expect planned(day) == "mail 40, break 10"
}

test "a break that's put off comes ten minutes later, and is longer" {
  var day = started_day(80, [small("mail", 100)], [])
  day.apply(:resume, 50)
  expect planned(day) == "mail 10, break 12, free 8"
}

test "a pick that comes a minute into a break puts it off for ten" {
  var day = started_day(80, [small("mail", 100), small("bill", 100)], [])
  day.apply(:pick(1), 51)
  expect planned(day) == "bill 10, break 11, free 8"
}

test "a task that was nearly finished gets the whole ten minutes too" {
  var day = started_day(80, [small("mail", 53)], [])
  day.apply(:resume, 51)
  day.advance(65)
  expect logged(day) == "mail 50, break 1, mail 10, break 4"
}

// It's minute 50, and she has just put off her break to go on with the report.
fn put_off_day() -> Day {
  var day = started_day(80, [deep("report", 58), small("mail", 100)], [])
  day.apply(:resume, 50)
  day
}

test "a put-off break comes once its task stops, even if she takes that back" {
  (stop, undo) = each(
    (Change.set_status(0, :done), Change.set_status(0, :open)),
    (:tick(0), :untick(0)),
    (:set_status(0, :postponed), :set_status(0, :open)),
    (:set_status(0, :removed), :set_status(0, :open)),
    (:set_rhythm(Rhythm { minimum_gap: 81 }), :set_rhythm(Rhythm {})),
  )
  (now, expected) = each((50, "break 10,"), (55, "break 11,"))
  var day = put_off_day()
  for change in [stop, undo] {
    day.apply(:change(change), now)
    expect planned(day).starts_with(expected)
  }
}

test "an appointment ends the putting off, even if it's over in its first minute" {
  var day = put_off_day()
  day.apply(:change(:add_appointment(call(52, 57))), 50)
  day.apply(:change(:edit_appointment(call(52, 57).ended_at(52))), 52)
  expect planned(day).starts_with("break 11, report 6")
}

test "a task that follows by the usual rules doesn't inherit the putting off" {
  var day = started_day(80, [deep("report", 100), small("bill", 2)], [])
  day.apply(:resume, 51)
  day.apply(:change(:set_status(0, :done)), 52)
  day.advance(60)
  expect logged(day) == "report 50, break 1, report 1, bill 4, break 4"
}

test "a change to the list leaves her with the task that the break is put off for" {
  var day = started_day(73, [small("mail", 50), small("bill", 100)], [])
  day.apply(:change(:set_status(0, :done)), 50)
  day.apply(:resume, 50)
  day.apply(:change(:add_task(small("note", 5))), 50)
  expect planned(day) == "bill 10, break 12, free 1"
}

test "a correction ends the putting off only if it says that she has left the task" {
  var day = put_off_day()
  day.apply(:correct(Span { start: 0, end: 20 }, :focus(1)), 55)
  expect planned(day).starts_with("report 5, break 12")
  day.apply(:correct(Span { start: 53, end: 55 }, :focus(1)), 55)
  expect planned(day).starts_with("break 11,")
}

test "a day that was saved with a put-off break and no task for it keeps its ten minutes" {
  var day = started_day(90, [small("mail", 100)], [])
  day.advance(51)
  (day.mode, day.no_break_before) = (:working, 61)
  day.advance(65)
  expect logged(day) == "mail 50, break 1, mail 10, break 4"
}

test "a new appointment cuts the running period short" {
  var day = started_day(40, [small("mail", 100)], [])
  day.apply(:change(:add_appointment(call(25, 40))), 10)
  day.advance(40)
  expect logged(day) == "mail 25, call 15"
}

test "concentration stops if a change makes its gap too short" {
  var day = started_day(100, [deep("essay", 100), small("mail", 100)], [])
  change = each(
    Change.add_appointment(call(40, 50)),
    :set_end(44),
    :set_rhythm(Rhythm { minimum_gap: 101 }),
  )
  day.apply(:change(change), 10)
  day.advance(15)
  expect logged(day) == "essay 10, mail 5"
}

// She's owed ten minutes when the first call ends, at minute 60.
fn between_calls(second: Minute) -> Day {
  started_day(120, [deep("report", 200), small("mail", 30)], [call(50, 60), call(second, 120)])
}

test "a break that's owed as a gap opens is no part of it" {
  var day = between_calls(105)
  expect planned(day) == "report 50, call 10, break 10, mail 30, break 5, call 15"
  day.advance(70)
  expect not day.can_pick(0)
  day.apply(:resume, 70)
  day.advance(80)
  expect logged(day) == "report 50, call 10, break 10, mail 10"
}

test "a wait of under ten minutes once she's rested is part of the gap" {
  (start, expected) = each((70, "report 45,"), (73, "report 42,"), (79, "report 36,"), (80, "mail"))
  var day = between_calls(115)
  expect planned(day) == "report 50, call 10, break 10, report 45, call 5"
  day.apply(:resume, start)
  expect planned(day).starts_with(expected)
}

test "a long lunch is no part of that wait" {
  (start, expected) = each((89, "report 36"), (90, "mail 30, break 5"))
  var day = started_day(125, [deep("report", 200), small("mail", 30)], [lunch(50, 80)])
  day.apply(:resume, start)
  expect planned(day) == expected
}

test "the gap begins when she starts work, and a later break is part of it" {
  var day = between_calls(105)
  expect not day.advanced(61).can_pick(0)
  day.apply(each(Command.resume, :pick(0)), 60)
  expect planned(day) == "report 10, break 12, report 23, call 15"
}

test "a break that's owed after an interruption is no part of the gap" {
  (end, is_allowed) = each((109, false), (110, true))
  var day = started_day(end, [deep("report", 200)], [])
  day.apply(:interrupt, 50)
  day.apply(:resume, 55)
  expect planned(day).contains("report") == is_allowed
  expect day.advanced(65).can_pick(0) == is_allowed
}

test "nor is one after an appointment that isn't in the log" {
  var day = started_day(95, [deep("report", 200)], [])
  day.apply(:change(:add_appointment(call(40, 50))), each(50, 55))
  expect not planned(day).contains("report") and not day.advanced(60).can_pick(0)
}

test "she can pick any open task that the rules allow" {
  var day =
    started_day(200, [small("mail", 20), small("bill", 20), deep("essay", 20)], [call(30, 40)])
  day.apply(:pick(2), 2)
  day.apply(:pick(1), 5)
  day.apply(:pick(0), 31)
  day.advance(35)
  expect logged(day) == "mail 5, bill 25, call 5"
}

test "she goes back to a task that she picked, even if she left it in its first minute" {
  (leaving, expected) = each(
    (Command.interrupt, "essay 10, interruption 3, warm-up 5, mail 2"),
    (:step_away, "essay 10, break 3, mail 7"),
  )
  var day = started_day(200, [deep("essay", 70), small("mail", 15)], [])
  day.apply(:pick(1), 10)
  day.apply(leaving, 10)
  day.apply(:resume, 13)
  day.advance(20)
  expect logged(day) == expected
}

test "a break that she worked through is owed again" {
  var day = started_day(200, [small("mail", 100)], [])
  day.advance(60)
  expect day.pace().rest_owed(day.agenda.rhythm) == 0
  day.apply(:correct(Span { start: 50, end: 60 }, :focus(0)), 60)
  expect day.pace().rest_owed(day.agenda.rhythm) == 12
}

test "a break comes at once if she's owed more than a whole new one, and pays all of it" {
  var day = started_day(70, [small("mail", 100)], [])
  day.apply(:change(:set_rhythm(Rhythm { rest: 5 })), 40)
  expect planned(day) == "break 8, mail 22"
}

test "an interruption that she reports afterward costs the warm-up of its time" {
  (start, expected) = each((8, 5), (12, 2))
  var day = started_day(70, [small("mail", 100)], [])
  day.apply(:step_away, 5)
  day.apply(:change(:set_rhythm(Rhythm { warm_up: 2 })), 10)
  day.apply(:correct(Span { start, end: start + 2 }, :interruption), 20)
  expect day.pace().warm_up_left == expected
}

test "a rhythm that's saved while the day is finished applies from then, if she reopens it" {
  var day = started_day(200, [small("mail", 100)], [])
  day.apply(:finish, 10)
  day.apply(:change(:set_rhythm(Rhythm { focus: 10 })), 30)
  (reopened_at, owed) = each((35, 6 + 10), (20, 4 + 20))  // In the second, the clock has gone back.
  day.apply(:reopen, reopened_at)
  day.apply(:correct(Span { start: 10, end: 40 }, :focus(0)), 40)
  expect day.pace().rest_owed(day.agenda.rhythm) == owed
}

test "reopening a day accounts for the time since it ended" {
  var day = started_day(20, [small("mail", 100)], [])
  day.apply(:reopen, 35)
  expect logged(day) == "mail 20, break 15"
  expect planned(day) == "mail 30"
}

test "overtime is only added from the day's end on, and never goes past 4:00" {
  (now, end) = each((59, 60), (60, 135), (1364, 1439), (1366, 1440))
  var day = started_day(60, [small("mail", 20), deep("essay", 200)], [])
  day.apply(:finish, 30)
  day.apply(:reopen, now)
  expect day.agenda.ends_at == end and day.usual_end == 60
}

test "overtime for concentration adds the rest beyond half an hour that's still owed" {
  (now, end) = each((120, 205), (126, 205), (130, 205), (131, 206))
  var day = started_day(120, [deep("report", 200)], [])
  day.apply(:change(:set_rhythm(Rhythm { focus: 120, rest: 40 })), 0)
  day.apply(:reopen, now)
  expect day.agenda.ends_at == end
}

test "that leaves a whole gap after an opening break, and adds nothing for a small task" {
  (task, expected) =
    each((deep("report", 200), "break 40, report 45"), (small("mail", 200), "break 30"))
  var day = started_day(130, [task], [call(120, 130)])
  day.apply(:change(:set_rhythm(Rhythm { focus: 120, rest: 40 })), 0)
  day.apply(:reopen, 130)
  expect planned(day) == expected
}

test "overtime counts from the day's time if the clock is behind that" {
  var day = started_day(60, [small("mail", 200)], [])
  day.advance(60)
  day.apply(:reopen, each(0, 59))
  expect day.is_running() and planned(day) == "mail 30"
}

test "a concentration task that isn't open adds nothing to overtime" {
  var day = started_day(60, [deep("essay", 200), small("mail", 20)], [])
  day.apply(:change(:set_status(0, each(Status.done, :postponed, :removed))), 70)
  day.apply(:reopen, 75)
  expect day.agenda.ends_at == 105
}

test "an appointment or an interruption cuts overtime into gaps, even if nothing then fits" {
  var booked = started_day(60, [deep("essay", 200)], [call(110, 120)])
  booked.apply(:reopen, 75)
  expect planned(booked) == "free 35, call 10, free 30"

  var interrupted = started_day(60, [deep("essay", 200)], [])
  interrupted.apply(:reopen, 75)
  interrupted.apply(:interrupt, 100)
  interrupted.apply(:resume, 106)
  expect planned(interrupted) == "free 44" and not interrupted.can_pick(0)
}

test "other work goes on around a task that waits, and then the timer waits for her" {
  var day = started_day(120, [not_before(60, deep("report", 60)), small("invoice", 20)], [])
  expect planned(day) == "invoice 20, break 4, free 36, report 50, break 10"
  day.apply(:change(:tick(1)), 20)
  expect not day.advanced(59).can_pick(0) and day.advanced(60).can_pick(0)
  expect Cue.of(day.advanced(59))?.phase == :free and Cue.of(day.advanced(60))?.phase == :ready
  day.apply(:resume, 65)
  day.advance(70)
  expect logged(day) == "invoice 20, break 45, report 5"
}

test "the end of one task's wait doesn't take her off another" {
  day = started_day(510, [not_before(30, deep("report", 60)), small("invoice", 80)], [])
  expect planned(day).starts_with("invoice 50, break 10, invoice 30, report 20,")
}

test "a task that she makes wait stops at once, and so does the putting off of her break" {
  (first, expected) = each((55, "report 3, break 12, mail 10"), (56, "break 11, report 3, mail 11"))
  var day = put_off_day()
  day.apply(:change(:edit_task(not_before(first, deep("report", 58)))), 55)
  expect planned(day) == expected
}

test "a correction can give a task minutes from before its time, but doesn't end its wait" {
  var day = started_day(60, [not_before(100, small("mail", 30)), small("bill", 30)], [])
  day.apply(:correct(Span { start: 0, end: 10 }, :focus(0)), 10)
  day.advance(15)
  expect logged(day) == "mail 10, bill 5"
}

// These ranges are small so that generated tasks, appointments and commands run into each other.
type Length = Int where 1 <= it <= 70
type Start = Int where 0 <= it <= 200
type FewIds = Int where 0 <= it <= 3

type Leeway = Int where 1 <= it <= 300
type Times { not_before: Start?, due_after: Leeway? }

fn Times.set_on(self, task: Task) -> Change {
  due_by = @due_after.map(leeway => Minute((@not_before else 0) + leeway))
  :edit_task(Task { ..task, not_before: @not_before, due_by })
}

// The times are for the first few tasks, so that some days have none.
fn generated_day(tasks: [(Length, Bool)], calls: [(Start, Length)], times: [Times]) -> Day {
  var day = started_day(
    240,
    tasks.map(((estimate, needs_concentration)) => Task {
      title: "",
      estimate,
      needs_concentration,
    }),
    calls.map(((start, length)) => call(start, start + length)),
  )

  for id in 0..min(tasks.size, times.size) {
    day.apply(:change(times[id].set_on(day.agenda.tasks[id])), 0)
  }

  day
}

test "if she does just what the morning's plan says, the log comes out the same as that plan" (
  tasks: [(Length, Bool)],
  calls: [(Start, Length)],
  times: [Times],
  rhythm: Rhythm,
) {
  var day = generated_day(tasks, calls, times)
  day.apply(:change(:set_rhythm(rhythm)), 0)
  plan = day.plan()
  for now, activity in plan.minutes {
    if activity.is_work() and day.mode == :resting { day.apply(:resume, now) }
    day.advance(now + 1)
    if activity is :focus(id) and day.log.minutes_of(activity) == day.agenda.tasks[id].estimate {
      day.apply(:change(:set_status(id, :done)), now + 1)
    }
  }

  expect day.log.minutes == plan.minutes.map(it => match it {
    :free => Activity.rest
    :get_ready(id) => :appointment(id)
    else => it
  })
}

type Pause = Int where 0 <= it <= 11
type Owner = task(FewIds) | rest | appointment(FewIds) | interruption

// Everything that she can do once the day has started.
type Step =
  | resume
  | step_away
  | interrupt
  | pick(FewIds)
  | add_task(estimate: Length, needs_concentration: Bool)
  | edit_task(id: FewIds, estimate: Length, needs_concentration: Bool)
  | set_times(FewIds, Times)
  | move_to_top(FewIds)
  | finish_task(FewIds)
  | untick(FewIds)
  | mark(FewIds, Status)
  | book(Length)
  | move_appointment(id: FewIds, start: Start, length: Length, is_restful: Bool)
  | cancel(FewIds)
  | set_rhythm(Rhythm)
  | end_in(Start)
  | correct_latest(FewIds?)
  | correct(ago: Length, length: Length, owner: Owner)
  | finish
  | reopen_after(Pause)

fn span_from(start: Int, length: Length) -> Span {
  first = start.clamp(0, minutes_in_day - 1)
  Span { start: first, end: min(first + length, minutes_in_day) }
}

fn Owner.activity(self) -> Activity {
  match self {
    :task(id) => :focus(id)
    :rest => :rest
    :appointment(id) => :appointment(id)
    :interruption => :interruption
  }
}

fn Step.command(self, day: Day) -> Command {
  now = day.now()
  match self {
    :resume => :resume
    :step_away => :step_away
    :interrupt => :interrupt
    :pick(id) => :pick(id)
    :add_task(estimate, needs_concentration) =>
      :change(:add_task(Task { title: "", estimate, needs_concentration }))
    :edit_task(id, estimate, needs_concentration) =>
      :change(:edit_task(Task { id, title: "", estimate, needs_concentration }))
    :set_times(id, times) =>
      :change(times.set_on(day.agenda.tasks.get(id) else Task { id, title: "", estimate: 1 }))
    :move_to_top(id) =>
      :change(:reorder(day.agenda.listed_tasks().map(it => it.id).sorted_by(it => it != id)))
    :finish_task(id) => :change(:tick(id))
    :untick(id) => :change(:untick(id))
    :mark(id, status) => :change(:set_status(id, status))
    :book(delay) =>
      :change(:add_appointment(Appointment { title: "", span: span_from(now + delay, 10) }))
    :move_appointment(id, start, length, is_restful) =>
      :change(:edit_appointment(Appointment { ..call(start, start + length), id, is_restful }))
    :cancel(id) => :change(:edit_appointment(Appointment { ..call(0, 1), id, is_canceled: true }))
    :set_rhythm(rhythm) => :change(:set_rhythm(rhythm))
    :end_in(length) => :change(:set_end(later_by(length, day)))
    :correct_latest(task) =>
      :correct(span_from(now - 1, 2), task.map(id => Activity.focus(id)) else :rest)
    :correct(ago, length, owner) => :correct(span_from(now - ago, length), owner.activity())
    :finish => :finish
    :reopen_after(_) => :reopen
  }
}

fn later_by(minutes: Int, day: Day) -> Minute { min(day.now() + minutes, minutes_in_day) }

fn take_step(edit day: Day, step: Step) {
  // Few runs would reopen a day if they had to finish it by chance first.
  if step is :reopen_after(pause) {
    day.apply(:finish, day.now())
    return day.apply(:reopen, later_by(pause, day))
  }

  day.apply(step.command(day), day.now())
}

// This counts the minutes round the present one by one, and shares nothing with the planner.
fn clear_minutes(day: Day) -> Int {
  var clear = 0
  for minute in 0..day.agenda.ends_at {
    is_blocked = day.log.minutes.get(minute) == :interruption or day.agenda.appointments.any(it => {
      early = if it.is_restful { 0 } else { day.agenda.rhythm.get_ready }
      not it.is_canceled and it.span.start <= minute + early and minute < it.span.end
    })

    if is_blocked and minute > day.now() { break }
    if is_blocked and minute == day.now() { return 0 }
    clear = if is_blocked { 0 } else { clear + 1 }
  }

  clear
}

test "whatever she does, each minute of work has the clear time that it needs" (
  tasks: [(Length, Bool)],
  calls: [(Start, Length)],
  times: [Times],
  steps: [(Length, Step)],
  get_ready: GetReadyLength,
) {
  var day = getting_ready(get_ready, generated_day(tasks, calls, times))
  for (delay, step) in steps {
    for _ in 1..delay {
      if day.activity().task_id() is some(id) {
        expect day.now() >= (day.agenda.tasks[id].not_before else 0)
        is_deep = day.agenda.tasks[id].needs_concentration
        expect clear_minutes(day) >= if is_deep { day.agenda.rhythm.minimum_gap } else { 1 }
      }

      day.advance(later_by(1, day))
    }

    take_step(edit day, step)
  }
}

test "whatever she does, each minute of the plan goes to the task that README.md says" (
  tasks: [(Length, Bool)],
  calls: [(Start, Length)],
  times: [Times],
  steps: [(Pause, Step)],
  rhythm: Rhythm?,
) {
  set_time_limit(2m)
  var day = generated_day(tasks, calls, times)
  if rhythm is some(chosen) { day.apply(:change(:set_rhythm(chosen)), 0) }
  var wanted: TaskId? = none, ledger = Ledger()
  ledger.note_rhythm(day)
  expect_plain_choices(day, ledger, wanted, none, 0)
  for (pause, step) in steps {
    since = day.now()
    day.advance(later_by(pause, day))
    if day.log.minutes[since..].any(it => it.is_work() or it is :appointment(_)) { wanted = none }
    take_step(edit day, step)
    if step is :pick(id) and day.activity().task_id() == id { wanted = id }
    ledger.note_rhythm(day)
    expect_plain_choices(day, ledger, wanted, day.picked, day.no_break_before)

    // She's offered just the tasks that a pick would put her on.
    for task in day.agenda.tasks {
      if not day.is_running() { break }
      var trial = copy day
      trial.pick(task.id)
      expect day.can_pick(task.id) == (trial.activity().task_id() == task.id)
    }

    // Few runs would have her leave in the very minute of a step by chance.
    for leaving in [Step.interrupt, :step_away] {
      var away = copy day
      take_step(edit away, leaving)
      expect_plain_choices(away, ledger, wanted, none, 0)
    }
  }
}

// Returns when the plan begins a task for under ten minutes and doesn't finish it. She may go on
// with `current` for any time.
fn useless_starts(day: Day, current: [TaskId?]) -> List<Int> {
  minutes = day.plan().minutes
  var starts = List<Int>()
  for i, activity in minutes {
    id = activity.task_id() else continue
    previous = if i == 0 { day.log.minutes.last() } else { minutes.get(i - 1) }
    if previous?.task_id() == id or (i == 0 and current.has(id)) { continue }

    length = minutes[i..].find_where(it => it.task_id() != id) else (minutes.size - i)
    focused = minutes[..i + length].count(it => it == :focus(id))
    if length < 10 and focused < day.minutes_left(day.agenda.tasks[id]) {
      starts.push(day.now() + i)
    }
  }

  starts
}

// Each round waits for the timer to run out and presses S, which often puts off a break. Her next
// steps follow closely, so that they fall within its ten minutes.
test "whatever she does, no task is begun for under ten minutes unless it's finished or picked" (
  tasks: [(Length, Bool)],
  calls: [(Start, Length)],
  times: [Times],
  rounds: [List<(Pause, Step)>],
  rhythm: Rhythm?,
) {
  var day = generated_day(tasks, calls, times)
  if rhythm is some(chosen) { day.apply(:change(:set_rhythm(chosen)), 0) }
  for round in rounds {
    day.advance(Cue.of(day)?.until else day.now())
    for (pause, step) in [(0, Step.resume)] + round {
      day.advance(min(day.now() + pause, Cue.of(day)?.until else minutes_in_day))
      if pause > 0 { expect useless_starts(day, []).is_empty() }

      var current: List<TaskId?> = [day.activity().task_id()]
      if step is :pick(id) { current.push(id) }
      take_step(edit day, step)
      expect useless_starts(day, current).is_empty()
    }
  }
}

test "whatever she does, each minute earns and pays by the rhythm of its time" (
  tasks: [(Length, Bool)],
  calls: [(Start, Length)],
  times: [Times],
  steps: [(Pause, Rhythm?, Step)],
) {
  var day = generated_day(tasks, calls, times), ledger = Ledger()
  for (pause, rhythm, step) in steps {
    day.advance(later_by(pause, day))
    if rhythm is some(chosen) { take_step(edit day, :set_rhythm(chosen)) }
    ledger.note_rhythm(day)
    take_step(edit day, step)
    ledger.note_rhythm(day)
    expect ledger.parts_owed(day).last() == day.pace().strain
  }
}

// Most moves ask to work, so that many breaks are put off.
type Move = work_instead | pick(FewIds) | other(Step)

fn Move.step(self) -> Step {
  match self {
    :work_instead => :resume
    :pick(id) => :pick(id)
    :other(step) => step
  }
}

test "a break that has come is put off for ten minutes if the gap has them, and then it's taken" (
  tasks: [(Length, Bool)],
  calls: [(Start, Length)],
  times: [Times],
  rounds: [(Pause, Move)],
  rhythm: Rhythm?,
) {
  var day = generated_day(tasks, calls, times)
  if rhythm is some(chosen) { day.apply(:change(:set_rhythm(chosen)), 0) }
  var ledger = Ledger()
  for (pause, move) in rounds {
    ledger.note_rhythm(day)
    day.advance(Cue.of(day)?.until else day.now())
    day.advance(later_by(pause, day))
    step = move.step()
    has_come = day.plan().minutes.first() == :rest
    is_asking_to_work = step is :pick(_) or (step == :resume and day.mode != :interrupted)
    take_step(edit day, step)
    if not (has_come and is_asking_to_work) { continue }

    if step is :pick(picked) and day.agenda.tasks.get(picked) is some(task) {
      is_waiting = day.now() < (task.not_before else 0)
      if task.status == :open and not task.needs_concentration and not is_waiting {
        expect day.activity().task_id() == picked
      }
    }

    id = day.activity().task_id() else continue
    length = max(10, ledger.minutes_until_due(day))
    var later = copy day
    later.advance(later_by(length, day))
    is_cut_short = later.log.minutes[day.now()..].any(it => it is :appointment(_))
    for activity in later.log.minutes[day.now()..] {
      if activity is :appointment(_) { break }
      expect activity.task_id() == id
    }

    if is_cut_short or not later.is_running() or later.activity() is :appointment(_) { continue }
    expect Cue.of(later)?.phase == :on_break
  }
}

type UnderHalfAnHour = Int where 0 <= it < 30

test "with no appointment in the way, she can go on with any task for half an hour of overtime" (
  tasks: [(Length, Bool)],
  rhythm: Rhythm,
  late_by: Start,
  delay: UnderHalfAnHour,
) {
  var day = generated_day(tasks, [], [])
  day.apply(:change(:set_rhythm(rhythm)), 0)
  day.apply(:reopen, day.agenda.ends_at + late_by)
  day.advance(day.now() + delay)
  expect day.agenda.tasks.all(task => day.can_pick(task.id))
}

// The rest that she's owed, and the warm-up that's due.
fn dues(day: Day) -> (Int, Int) {
  (day.pace().rest_owed(day.agenda.rhythm), day.pace().warm_up_left)
}

test "whatever she has done, saving a rhythm changes neither the rest owed nor the warm-up" (
  tasks: [(Length, Bool)],
  calls: [(Start, Length)],
  times: [Times],
  steps: [(Pause, Step, Rhythm)],
) {
  var day = generated_day(tasks, calls, times)
  for (pause, step, rhythm) in steps {
    day.advance(later_by(pause, day))
    take_step(edit day, step)
    before = dues(day)
    take_step(edit day, :set_rhythm(rhythm))
    expect dues(day) == before
  }
}
