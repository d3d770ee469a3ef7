// The lemmas that day.stet's proofs use.
part of day

spec fn is_a_minute_later(before: Day, after: Day) -> Bool {
  identical(after.agenda, before.agenda)
    and identical(after.interruptions, before.interruptions)
    and identical(after.past_rhythms, before.past_rhythms)
    and after.log.start == before.log.start
    and after.log.minutes.size == before.log.minutes.size + 1
    and every i, was in before.log.minutes { after.log.minutes[i] == was }
}

// Replaying a log that's a minute longer gives the same pace, and then passes that minute.
proof fn replay_goes_on(before: Day, after: Day) {
  require is_a_minute_later(before, after)
  claim after.replay().undisturbed <= before.replay().undisturbed + 1
  claim if before.has_time_left() and after.has_time_left() {
    after.hours().start >= before.hours().start
  }

  claim if before.is_consistent()
      and before.mode != :finished
      and not after.was_interrupted_at(after.now())
      and is_free(before.agenda.appointments, before.now())
      and after.log.minutes.last()?.task_id() is some(id) {
    after.replay().follows_work_on(id, before.replay(), before.agenda.rhythm)
  }

  appointments = before.agenda.appointments
  if latest_end(appointments, after.now()) != after.now() {
    prove latest_end(appointments, after.now()) == latest_end(appointments, before.now())
    replays_agree(before, after)
  }
}

// On the timer, a gap that hasn't begun still hasn't after a minute of the rest that she's owed.
pub proof fn opening_break_is_left_out(before: Day, after: Day) {
  require is_a_minute_later(before, after) and before.is_consistent()
  require before.has_time_left() and after.has_time_left()

  spec is_owed = before.pace().rest_owed(before.agenda.rhythm) > 0
  claim if before.hours().start == before.now() and is_owed and after.log.minutes.last() == :rest {
    after.hours().start == after.now()
  }

  // None has begun straight after an appointment or an interruption.
  claim if after.log.minutes.last() is some(:appointment(_) | :interruption) {
    after.hours().start == after.now()
  }

  appointments = before.agenda.appointments
  if latest_end(appointments, after.now()) != after.now() {
    prove latest_end(appointments, after.now()) == latest_end(appointments, before.now())
    replays_agree(before, after)
  }
}

spec fn has_same_past(before: Day, after: Day) -> Bool {
  appointments = before.agenda.appointments
  identical(after.agenda.appointments, appointments)
    and latest_end(appointments, after.now()) == latest_end(appointments, before.now())
    and after.log.start == before.log.start
    and after.log.minutes.size >= before.log.minutes.size
    and (every i, was in before.log.minutes { after.log.minutes[i] == was })
    and every minute in before.log.start - 1..before.now() {
      after.rhythm_at(minute) == before.rhythm_at(minute)
        and after.was_interrupted_at(minute) == before.was_interrupted_at(minute)
        and after.rhythm_when_interrupted(minute) == before.rhythm_when_interrupted(minute)
    }
}

// Two days with the same past have the same pace after each minute of it.
proof fn replays_agree(before: Day, after: Day) {
  spec count = before.log.minutes.size

  require has_same_past(before, after)

  claim Day.replay.given(after).after(count).pace == Day.replay.given(before).after(count).pace

  prove before.replay() returns _ and after.replay() returns _
  prove every n in 0..count + 1 {
    Day.replay.given(before).reaches(n) and Day.replay.given(after).reaches(n)
  }

  prove every n in 0..count {
    if Day.replay.given(after).after(n).pace == Day.replay.given(before).after(n).pace {
      Day.replay.given(after).after(n + 1).pace == Day.replay.given(before).after(n + 1).pace
    }
  }

  prove every n in 0..count + 1 {
    Day.replay.given(after).after(n).pace == Day.replay.given(before).after(n).pace
  }
}

// The same things have happened in both days, and if the rhythm that they went by has been
// replaced, it's among the past ones.
spec fn keeps_past_rhythms(before: Day, after: Day) -> Bool {
  has_same_events = identical(after.log, before.log)
    and identical(after.agenda.appointments, before.agenda.appointments)
    and identical(after.interruptions, before.interruptions)
  if not has_same_events { return false }

  if after.past_rhythms == before.past_rhythms {
    is_blank = before.log.minutes.is_empty() and not before.was_interrupted_at(before.now())
    return is_blank or after.agenda.rhythm == before.agenda.rhythm
  }

  past = after.past_rhythms.last() else return false
  after.past_rhythms == before.past_rhythms + [past]
    and past == PastRhythm { rhythm: before.agenda.rhythm, until: past.until }
    and past.until >= before.now()
}

proof fn rest_and_warm_up_stay(before: Day, after: Day) {
  claim if keeps_past_rhythms(before, after) { after.has_same_rest_and_warm_up(before) }

  is_blank = before.log.minutes.is_empty() and not before.was_interrupted_at(before.now())
  if keeps_past_rhythms(before, after) and not is_blank {
    prove every minute in -1..before.now() { after.rhythm_at(minute) == before.rhythm_at(minute) }
    prove every minute in -1..=before.now() {
      after.rhythm_when_interrupted(minute) == before.rhythm_when_interrupted(minute)
    }

    replays_agree(before, after)
    prove after.replay().warm_up_left == before.replay().warm_up_left
    logged = Day.replay.given(before).after(before.log.minutes.size).pace
    owed = logged.rest_owed(before.rhythm_at(before.now() - 1))
    prove before.replay().rest_owed(before.agenda.rhythm) == owed
    prove after.replay().rest_owed(after.agenda.rhythm) == owed
  }
}

proof fn work_is_planned(day: Day) {
  claim if day.has_work_to_do() {
    every order: Order {
      day.planner().decide_by(order, day.now(), day.progress()).is_work()
    }
  }
}

// She's going on with `task` until `end`, or else has no work ahead until she asks for some.
spec fn Day.is_in_period(self, task: TaskId?, end: Int) -> Bool {
  id = task else return @mode != :working
  can_work = @mode == :working and @has_time_left() and @is_clear_at(@now())
  if not can_work { return @now() >= end }
  @pace().is_on(id) and @planner().allows(@now(), :focus(id)) and @period_end() == end
}

// Logging a minute changes neither the task that she's on nor when its period ends.
proof fn period_goes_on(before: Day, after: Day, task: TaskId?, end: Int) {
  spec activity = before.activity().as_logged()

  require is_a_minute_later(before, after) and before.has_time_left()
  require after.log.minutes.last() == activity and after.picked is none
  require if activity.is_work() {
    after.mode == :working
      and after.no_break_before == before.no_break_before
      and after.wanted is none
  } else {
    after.mode != :working
  }

  spec is_first = task == activity.task_id() and end == before.period_end()
  claim if before.is_consistent() and (is_first or before.is_in_period(task, end)) {
    after.is_in_period(task, end)
      and activity.task_id() == if before.now() < end { task } else { none }
  }

  if before.is_consistent() and after.has_time_left() and activity.task_id() is some(id) {
    replay_goes_on(before, after)
    prove after.pace().follows_work_on(id, before.pace(), before.agenda.rhythm)
    prove after.hours() == before.hours()
    prove after.planner() == before.planner()
    period_end_stays(before.planner(), id, before.now(), before.pace(), after.pace())
  }
}
