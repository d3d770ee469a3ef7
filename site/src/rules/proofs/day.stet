// The lemmas that day.stet's proofs use.
part of day

spec fn is_a_minute_later(before: Day, after: Day) -> Bool {
  identical(after.agenda, before.agenda)
    and after.interrupted_at == before.interrupted_at
    and after.interrupted_earlier == before.interrupted_earlier
    and identical(after.past_rhythms, before.past_rhythms)
    and after.log.start == before.log.start
    and after.log.minutes.size == before.log.minutes.size + 1
    and every i, was in before.log.minutes { after.log.minutes[i] == was }
}

// Replaying a log that's a minute longer gives the same pace, and then passes that minute.
proof fn replay_goes_on(before: Day, after: Day) {
  require is_a_minute_later(before, after)
  claim after.replay().undisturbed <= before.replay().undisturbed + 1
  claim if before.is_consistent()
      and before.mode != :finished
      and not after.was_interrupted_at(after.now())
      and after.log.minutes.last()?.task_id() is some(id) {
    after.replay().follows_work_on(id, before.replay(), before.agenda.rhythm)
      and after.replay().undisturbed == before.replay().undisturbed + 1
  }

  prove every n in 0..before.log.minutes.size + 1 {
    Day.replay.given(after).after(n).pace == Day.replay.given(before).after(n).pace
  }
}

proof fn work_is_planned(day: Day) {
  claim if day.has_work_to_do() { day.planner().decide(day.now(), day.progress()).is_work() }
}

// She's going on with `task` until `end`, or else has no work ahead until she asks for some.
spec fn Day.is_in_period(self, task: TaskId?, end: Int) -> Bool {
  id = task else return @mode != :working
  can_work = @mode == :working and @has_time_left() and is_free(@agenda.appointments, @now())
  if not can_work { return @now() >= end }
  @pace().is_on(id) and @planner().allows(@now(), :focus(id)) and @period_end() == end
}

// Logging a minute changes neither the task that she's on nor when its period ends.
proof fn period_goes_on(before: Day, after: Day, task: TaskId?, end: Int) {
  spec activity = before.activity()

  require is_a_minute_later(before, after) and before.has_time_left()
  require after.log.minutes.last() == activity and after.picked is none
  require if activity.is_work() {
    after.mode == :working
      and after.no_break_before == before.no_break_before
      and after.wanted is none
  } else {
    after.mode != :working
  }

  spec is_first = task == activity.task_id() and end == before.period_end()
  claim if before.is_consistent() and (is_first or before.is_in_period(task, end)) {
    after.is_in_period(task, end)
      and activity.task_id() == if before.now() < end { task } else { none }
  }

  if before.is_consistent() and after.has_time_left() and activity.task_id() is some(id) {
    replay_goes_on(before, after)
    prove after.pace().follows_work_on(id, before.pace(), before.agenda.rhythm)
    prove after.hours() == before.hours()
    prove after.planner() == before.planner()
    period_end_stays(before.planner(), id, before.now(), before.pace(), after.pace())
  }
}
