// The proof that a plan is in time whenever going due first would be.
part of planner

spec fn Planner.is_next_due(self, next: Minute?, progress: Progress) -> Bool {
  time = next else return not @has_task_due_by(minutes_in_day, progress)
  @has_task_due_by(time, progress) and not @has_task_due_by(time - 1, progress)
}

// One of the two ways that the plan may go on would be in time.
spec fn Planner.is_on_course(self, now: Minute, progress: Progress) -> Bool {
  @meets_due_times(:due_first, 0, now, progress)
    or @meets_due_times(:usual, promised.margin, now, progress)
}

proof fn early_is_in_time(planner: Planner, now: Minute, progress: Progress) {
  require progress.pace.is_possible_at(now)
  claim if planner.meets_due_times(:due_first, promised.margin, now, progress) {
    planner.meets_due_times(:due_first, 0, now, progress)
  }

  decreases minutes_in_day - now

  if planner.hours.has(now) {
    activity = planner.decide_by(:due_first, now, progress)
    early_is_in_time(planner, now + 1, planner.passed(progress, activity))
  }
}

proof fn stays_on_course(planner: Planner, now: Minute, before: Progress, after: Progress) {
  require planner.hours.has(now) and before.pace.is_possible_at(now)
  require identical(after, planner.passed(before, planner.decide(now, before)))
  claim if planner.is_on_course(now, before) {
    planner.is_on_course(now + 1, after) and not planner.has_task_due_by(now, before)
  }

  early_is_in_time(planner, now + 1, after)
}

// If going due first would have been in time, the plan still can be, and no focus has been late.
spec fn Planner.keeps_due_times(
  self,
  start: Minute,
  first: Progress,
  minutes: [Activity],
  progress: Progress,
) -> Bool {
  if not @meets_due_times(:due_first, 0, start, first) { return true }

  now = start + minutes.size
  now <= minutes_in_day and @is_on_course(now, progress) and every task in @tasks {
    if task.due_by is some(due) {
      focus_among_first(due - start, minutes, task.id) + progress.left_of(task.id)
        == first.left_of(task.id)
    }
  }
}

proof fn due_times_stay_kept(
  planner: Planner,
  start: Minute,
  first: Progress,
  minutes: [Activity],
  now: Minute,
  before: Progress,
  activity: Activity,
  after: Progress,
) {
  require now == start + minutes.size and planner.hours.has(now) and before.pace.is_possible_at(now)
  require activity == planner.decide(now, before)
    and identical(after, planner.passed(before, activity))
  require planner.keeps_due_times(start, first, minutes, before)
  claim planner.keeps_due_times(start, first, minutes + [activity], after)

  stays_on_course(planner, now, before, after)
}
