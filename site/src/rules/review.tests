import ./fixtures { call, due_by, not_before, small, started_day }
import ./minutes { Minute, Span }

// Mail takes 35 minutes with its warm-up, bills get 8, and notes are ticked off with no time.
fn worked_day() -> Day {
  var day = started_day(300, [small("mail", 21), small("bills", 30), small("notes", 5)], [])
  day.apply(:interrupt, 10)
  day.apply(:resume, 12)
  day.apply(:change(:set_status(0, :done)), 37)
  day.apply(:change(:set_status(2, :done)), 37)
  day.apply(:finish, 45)
  day
}

test "each task's time includes its warm-ups, and an unfinished one isn't under its estimate" {
  rows = outcomes(worked_day())
  expect rows.map(it => (it.spent, it.warm_up)) == [(35, 5), (8, 0), (0, 0)]
  expect rows[0].difference() == 14 and rows[1].difference() is none
}

test "only finished tasks that were timed count toward her accuracy" {
  expect Accuracy.of(worked_day()) == Accuracy { tasks: 1, estimated: 21, spent: 35 }
  expect Accuracy.of(worked_day())?.percent_off() == 67
}

test "an unfinished task that's removed is listed only if it took time" {
  var day = worked_day()
  day.apply(:change(:untick(2)), 45)
  for id in 1..=2 { day.apply(:change(:remove_task(id)), 45) }
  expect outcomes(day).map(it => it.task.title) == ["mail", "bills"]
}

test "tomorrow has what's left of a task, a daily call at its usual time, and no overtime" {
  var day = worked_day()
  day.apply(:change(:add_appointment(call(50, 60))), 45)
  day.apply(:change(:add_appointment(Appointment { ..call(70, 75), daily: call(70, 90).span })), 45)
  day.apply(:reopen, 310)
  next = tomorrow(day).agenda
  expect next.tasks == [small("bills", 22)]
  expect next.appointments.map(it => it.span) == [call(70, 90).span]
  expect next.ends_at == 300
}

test "a task that has reached its estimate carries over with ten minutes" {
  (worked, estimate) = each((29, 1), (30, 10), (39, 10))
  var day = started_day(300, [small("mail", 30)], [])
  day.apply(:finish, worked)
  expect tomorrow(day).agenda.tasks == [small("mail", estimate)]
}

test "a warm-up takes nothing off what carries over" {
  var day = started_day(300, [small("mail", 30)], [])
  day.apply(:interrupt, 10)
  day.apply(:resume, 10)
  day.apply(:finish, 32)
  expect tomorrow(day).agenda.tasks == [small("mail", 3)]
}

test "a new day clears a task's times" {
  var day = started_day(300, [due_by(200, not_before(100, small("mail", 30)))], [])
  day.apply(:finish, 10)
  expect tomorrow(day).agenda.tasks == [small("mail", 30)]
}

test "a done task was finished when its last logged minute ended, even one of warm-up" {
  (due, expected) = each((14, Verdict.in_time), (13, :late(1)))
  var day = started_day(300, [due_by(due, small("mail", 30))], [])
  day.apply(:interrupt, 10)
  day.apply(:resume, 12)
  day.apply(:finish, 14)
  day.apply(:change(:tick(0)), 40)
  expect outcomes(day)[0].verdict == expected
}

test "a due task with no logged minutes is unfinished, or has no verdict once it's done" {
  var day = started_day(300, [due_by(5, small("mail", 30))], [])
  day.apply(:finish, 10)
  day.apply(:correct(Span { start: 0, end: 10 }, :rest), 10)
  expect outcomes(day)[0].verdict == Verdict.unfinished
  day.apply(:change(:tick(0)), 10)
  expect outcomes(day)[0].verdict is none
}

type Length = Int where 1 <= it <= 40

// Each task has an estimate and perhaps a due time. She spends some minutes on it, or none, and may
// tick it off.
test "whichever tasks she removes, the finished ones are compared as before, and none carries over" (
  entries: [(Length, Length?, Length?, Bool)],
) {
  var day = started_day(1000, [], []), now: Minute = 0
  for id, (estimate, due, spent, is_done) in entries[..min(entries.size, 20)] {
    day.apply(:change(:add_task(Task { title: "", estimate, due_by: due })), now)
    day.apply(:pick(id), now)
    now += spent else 0
    day.apply(:change(if is_done { :tick(id) } else { :set_status(id, :postponed) }), now)
  }

  before = day
  for task in before.agenda.tasks {
    day.apply(:change(:remove_task(task.id)), now)
    expect Accuracy.of(day) == Accuracy.of(before) and finished(day) == finished(before)
    expect day.agenda.listed_tasks() == before.agenda.tasks[task.id + 1..]
  }

  for task in before.agenda.tasks {
    expect tomorrow(day).agenda.tasks.is_empty()
    day.apply(:change(:untick(task.id)), now)
  }

  expect finished(day).is_empty() and day.agenda.listed_tasks().is_empty()
  expect tomorrow(day).agenda.tasks.is_empty()
}

fn finished(day: Day) -> List<(Int, Int?, Verdict?)> {
  done = outcomes(day).filter(it => it.task.status == :done)
  done.map(it => (it.task.id, it.difference(), it.verdict))
}
