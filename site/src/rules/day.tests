// What holds on any day, whatever she does. The examples are beside each part, in day/.
import ./calendar { GetReadyLength }
import ./choice { expect_plain_choices }
import ./cue { Cue }
import ./fixtures { getting_ready }
import ./generated_days {
  FewIds, Length, Pause, Start, Step, Times, generated_day, later_by, take_step,
}
import ./ledger { Ledger }

test "if she does just what the morning's plan says, the log comes out the same as that plan" (
  tasks: [(Length, Bool)],
  calls: [(Start, Length)],
  times: [Times],
  rhythm: Rhythm,
) {
  var day = generated_day(tasks, calls, times)
  day.apply(:change(:set_rhythm(rhythm)), 0)
  plan = day.plan()
  for now, activity in plan.minutes {
    if activity.is_work() and day.mode == :resting { day.apply(:resume, now) }
    day.advance(now + 1)
    if activity is :focus(id) and day.log.minutes_of(activity) == day.agenda.tasks[id].estimate {
      day.apply(:change(:set_status(id, :done)), now + 1)
    }
  }

  expect day.log.minutes == plan.minutes.map(it => match it {
    :free => Activity.rest
    :get_ready(id) => :appointment(id)
    else => it
  })
}

// This counts the minutes round the present one by one, and shares nothing with the planner.
fn clear_minutes(day: Day) -> Int {
  var clear = 0
  for minute in 0..day.agenda.ends_at {
    is_blocked = day.log.minutes.get(minute) == :interruption or day.agenda.appointments.any(it => {
      early = if it.is_restful { 0 } else { day.agenda.rhythm.get_ready }
      not it.is_canceled and it.span.start <= minute + early and minute < it.span.end
    })

    if is_blocked and minute > day.now() { break }
    if is_blocked and minute == day.now() { return 0 }
    clear = if is_blocked { 0 } else { clear + 1 }
  }

  clear
}

test "whatever she does, each minute of work has the clear time that it needs" (
  tasks: [(Length, Bool)],
  calls: [(Start, Length)],
  times: [Times],
  steps: [(Length, Step)],
  get_ready: GetReadyLength,
) {
  var day = getting_ready(get_ready, generated_day(tasks, calls, times))
  for (delay, step) in steps {
    for _ in 1..delay {
      if day.activity().task_id() is some(id) {
        expect day.now() >= (day.agenda.tasks[id].not_before else 0)
        is_deep = day.agenda.tasks[id].needs_concentration
        expect clear_minutes(day) >= if is_deep { day.agenda.rhythm.minimum_gap } else { 1 }
      }

      day.advance(later_by(1, day))
    }

    take_step(edit day, step)
  }
}

test "whatever she does, each minute of the plan goes to the task that README.md says" (
  tasks: [(Length, Bool)],
  calls: [(Start, Length)],
  times: [Times],
  steps: [(Pause, Step)],
  rhythm: Rhythm?,
) {
  set_time_limit(2m)
  var day = generated_day(tasks, calls, times)
  if rhythm is some(chosen) { day.apply(:change(:set_rhythm(chosen)), 0) }
  var wanted: TaskId? = none, ledger = Ledger()
  ledger.note_rhythm(day)
  expect_plain_choices(day, ledger, wanted, none, 0)
  for (pause, step) in steps {
    since = day.now()
    day.advance(later_by(pause, day))
    if day.log.minutes[since..].any(it => it.is_work() or it is :appointment(_)) { wanted = none }
    take_step(edit day, step)
    if step is :pick(id) and day.activity().task_id() == id { wanted = id }
    ledger.note_rhythm(day)
    expect_plain_choices(day, ledger, wanted, day.picked, day.no_break_before)

    // She's offered just the tasks that a pick would put her on.
    for task in day.agenda.tasks {
      if not day.is_running() { break }
      var trial = copy day
      trial.pick(task.id)
      expect day.can_pick(task.id) == (trial.activity().task_id() == task.id)
    }

    // Few runs would have her leave in the very minute of a step by chance.
    for leaving in [Step.interrupt, :step_away] {
      var away = copy day
      take_step(edit away, leaving)
      expect_plain_choices(away, ledger, wanted, none, 0)
    }
  }
}

// Returns when the plan begins a task for under ten minutes and doesn't finish it. She may go on
// with `current` for any time.
fn useless_starts(day: Day, current: [TaskId?]) -> List<Int> {
  minutes = day.plan().minutes
  var starts = List<Int>()
  for i, activity in minutes {
    id = activity.task_id() else continue
    previous = if i == 0 { day.log.minutes.last() } else { minutes.get(i - 1) }
    if previous?.task_id() == id or (i == 0 and current.has(id)) { continue }

    length = minutes[i..].find_where(it => it.task_id() != id) else (minutes.size - i)
    focused = minutes[..i + length].count(it => it == :focus(id))
    if length < 10 and focused < day.minutes_left(day.agenda.tasks[id]) {
      starts.push(day.now() + i)
    }
  }

  starts
}

// Each round waits for the timer to run out and presses S, which often puts off a break. Her next
// steps follow closely, so that they fall within its ten minutes.
test "whatever she does, no task is begun for under ten minutes unless it's finished or picked" (
  tasks: [(Length, Bool)],
  calls: [(Start, Length)],
  times: [Times],
  rounds: [List<(Pause, Step)>],
  rhythm: Rhythm?,
) {
  var day = generated_day(tasks, calls, times)
  if rhythm is some(chosen) { day.apply(:change(:set_rhythm(chosen)), 0) }
  for round in rounds {
    day.advance(Cue.of(day)?.until else day.now())
    for (pause, step) in [(0, Step.resume)] + round {
      day.advance(min(day.now() + pause, Cue.of(day)?.until else minutes_in_day))
      if pause > 0 { expect useless_starts(day, []).is_empty() }

      var current: List<TaskId?> = [day.activity().task_id()]
      if step is :pick(id) { current.push(id) }
      take_step(edit day, step)
      expect useless_starts(day, current).is_empty()
    }
  }
}

test "whatever she does, each minute earns and pays by the rhythm of its time" (
  tasks: [(Length, Bool)],
  calls: [(Start, Length)],
  times: [Times],
  steps: [(Pause, Rhythm?, Step)],
) {
  var day = generated_day(tasks, calls, times), ledger = Ledger()
  for (pause, rhythm, step) in steps {
    day.advance(later_by(pause, day))
    if rhythm is some(chosen) { take_step(edit day, :set_rhythm(chosen)) }
    ledger.note_rhythm(day)
    take_step(edit day, step)
    ledger.note_rhythm(day)
    expect ledger.parts_owed(day).last() == day.pace().strain
  }
}

// Most moves ask to work, so that many breaks are put off.
type Move = work_instead | pick(FewIds) | other(Step)

fn Move.step(self) -> Step {
  match self {
    :work_instead => :resume
    :pick(id) => :pick(id)
    :other(step) => step
  }
}

test "a break that has come is put off for ten minutes if the gap has them, and then it's taken" (
  tasks: [(Length, Bool)],
  calls: [(Start, Length)],
  times: [Times],
  rounds: [(Pause, Move)],
  rhythm: Rhythm?,
) {
  var day = generated_day(tasks, calls, times)
  if rhythm is some(chosen) { day.apply(:change(:set_rhythm(chosen)), 0) }
  var ledger = Ledger()
  for (pause, move) in rounds {
    ledger.note_rhythm(day)
    day.advance(Cue.of(day)?.until else day.now())
    day.advance(later_by(pause, day))
    step = move.step()
    has_come = day.plan().minutes.first() == :rest
    is_asking_to_work = step is :pick(_) or (step == :resume and day.mode != :interrupted)
    take_step(edit day, step)
    if not (has_come and is_asking_to_work) { continue }

    if step is :pick(picked) and day.agenda.tasks.get(picked) is some(task) {
      is_waiting = day.now() < (task.not_before else 0)
      if task.status == :open and not task.needs_concentration and not is_waiting {
        expect day.activity().task_id() == picked
      }
    }

    id = day.activity().task_id() else continue
    length = max(10, ledger.minutes_until_due(day))
    var later = copy day
    later.advance(later_by(length, day))
    is_cut_short = later.log.minutes[day.now()..].any(it => it is :appointment(_))
    for activity in later.log.minutes[day.now()..] {
      if activity is :appointment(_) { break }
      expect activity.task_id() == id
    }

    if is_cut_short or not later.is_running() or later.activity().as_logged() is :appointment(_) {
      continue
    }

    expect Cue.of(later)?.phase == :on_break
  }
}

type UnderHalfAnHour = Int where 0 <= it < 30

test "with no appointment in the way, she can go on with any task for half an hour of overtime" (
  tasks: [(Length, Bool)],
  rhythm: Rhythm,
  late_by: Start,
  delay: UnderHalfAnHour,
) {
  var day = generated_day(tasks, [], [])
  day.apply(:change(:set_rhythm(rhythm)), 0)
  day.apply(:reopen, day.agenda.ends_at + late_by)
  day.advance(day.now() + delay)
  expect day.agenda.tasks.all(task => day.can_pick(task.id))
}

// The rest that she's owed, and the warm-up that's due.
fn rest_and_warm_up(day: Day) -> (Int, Int) {
  (day.pace().rest_owed(day.agenda.rhythm), day.pace().warm_up_left)
}

test "whatever she has done, saving a rhythm changes neither the rest owed nor the warm-up" (
  tasks: [(Length, Bool)],
  calls: [(Start, Length)],
  times: [Times],
  steps: [(Pause, Step, Rhythm)],
) {
  var day = generated_day(tasks, calls, times)
  for (pause, step, rhythm) in steps {
    day.advance(later_by(pause, day))
    take_step(edit day, step)
    before = rest_and_warm_up(day)
    take_step(edit day, :set_rhythm(rhythm))
    expect rest_and_warm_up(day) == before
  }
}
