// The proof that a plan begins no task for under ten minutes, unless that finishes it.
part of planner

// The task is sure to go on until that minute, unless it's finished sooner.
spec fn Planner.is_assured(self, id: TaskId, until: Int, now: Int, progress: Progress) -> Bool {
  if now >= until or progress.left_of(id) == 0 { return true }

  finish = now + progress.pace.warm_up_left + progress.left_of(id)
  @can_go_on(id, now, progress) and @period_end(now, progress.pace) >= min(until, finish)
}

// What these proofs need to know about one turn of the plan's loop.
spec fn Planner.is_turn(
  self,
  order: Order,
  now: Minute,
  before: Progress,
  activity: Activity,
  after: Progress,
) -> Bool {
  counts_down = every id: TaskId {
    after.left_of(id) == before.left_of(id) - if activity == :focus(id) { 1 } else { 0 }
  }

  @hours.has(now)
    and activity == @decide_by(order, now, before)
    and counts_down
    and (activity.task_id() is not some(id) or after.pace.follows_work_on(id, before.pace, @rhythm))
}

// A minute of work doesn't move the end of its period.
pub proof fn period_end_stays(
  planner: Planner,
  id: TaskId,
  now: Minute,
  before: Pace,
  after: Pace,
) {
  require planner.allows(now, :focus(id)) and after.follows_work_on(id, before, planner.rhythm)
  claim if now + 1 < planner.calendar().gap_around(planner.hours, now).end {
    planner.allows(now + 1, :focus(id))
      and planner.period_end(now + 1, after) == planner.period_end(now, before)
  }

  gap = planner.calendar().gap_around(planner.hours, now)
  prove if now + 1 < gap.end { planner.calendar().gap_around(planner.hours, now + 1) == gap }
}

proof fn stays_assured(
  planner: Planner,
  order: Order,
  id: TaskId,
  until: Int,
  now: Minute,
  before: Progress,
  activity: Activity,
  after: Progress,
) {
  require planner.is_turn(order, now, before, activity, after)
  claim if planner.is_assured(id, until, now, before) {
    planner.is_assured(id, until, now + 1, after)
      and (now >= until or before.left_of(id) == 0 or activity.task_id() == id)
  }

  claim if activity.task_id() == id
      and before.pace.last.task_id() != id
      and until == now + promised.shortest_period {
    planner.is_assured(id, until, now + 1, after)
  }
}

spec fn focused(minutes: [Activity], id: TaskId) -> Int { minutes.count(it => it == :focus(id)) }

// No task has stopped too soon so far, and none that has been begun is going to.
spec fn Planner.keeps_periods_whole(
  self,
  start: Minute,
  first: Progress,
  minutes: [Activity],
  progress: Progress,
) -> Bool {
  is_counted = every id: TaskId {
    progress.left_of(id) == first.left_of(id) - focused(minutes, id)
  }

  is_counted
    and progress.pace.last == (minutes.last() else first.pace.last)
    and every begin in 0..minutes.size {
      if task_begun_at(minutes, begin, first.pace.last.task_id()) is some(id) {
        @is_assured(id, start + begin + promised.shortest_period, start + minutes.size, progress)
          and every end in begin + 1..min(begin + promised.shortest_period, minutes.size) {
            minutes[end].task_id() == id or focused(minutes[..end], id) >= first.left_of(id)
          }
      }
    }
}

proof fn periods_stay_whole(
  planner: Planner,
  order: Order,
  start: Minute,
  first: Progress,
  minutes: [Activity],
  now: Minute,
  before: Progress,
  activity: Activity,
  after: Progress,
) {
  require now == start + minutes.size and planner.is_turn(order, now, before, activity, after)
  require after.pace.last == activity
  require planner.keeps_periods_whole(start, first, minutes, before)
  claim planner.keeps_periods_whole(start, first, minutes + [activity], after)

  prove every begin in 0..minutes.size + 1 {
    if task_begun_at(minutes + [activity], begin, first.pace.last.task_id()) is some(id) {
      planner.is_assured(id, start + begin + promised.shortest_period, now + 1, after)
    }
  } by {
    if task_begun_at(minutes + [activity], begin, first.pace.last.task_id()) is some(begun) {
      stays_assured(
        planner,
        order,
        begun,
        start + begin + promised.shortest_period,
        now,
        before,
        activity,
        after,
      )
    }
  }
}
