// Decides what each minute is for. The plan is that decision made for one minute after another, and
// the timer makes the same decision as each minute comes, so the two agree.
import ./calendar { Appointment, Calendar, is_free }
import ./minutes { Minute, Span, minutes_in_day }
import ./pace { Pace, Rhythm }
import ./promised
import ./timeline {
  Activity, Timeline, has_no_false_starts, focus_among_first, is_opening_after, task_begun_at,
}
import ./todo { Task, TaskId, earliest_due }

part look_ahead
part proofs/look_ahead
part proofs/planner

// It isn't worth starting on a task for fewer minutes than this, unless that finishes it.
const shortest_period = 10

// The two ways of choosing a period's task.
pub type Order = usual | due_first

// What stays the same while a plan is made.
pub data Planner {
  // The open tasks, in her order.
  tasks: List<Task>,
  appointments: List<Appointment>,
  // From when she was last disturbed until her day ends.
  hours: Span,
  rhythm: Rhythm,
  no_break_before: Int = 0,
}

fn Planner.calendar(self) -> Calendar {
  claim result.appointments == @appointments and result.get_ready == @rhythm.get_ready

  Calendar { appointments: @appointments, get_ready: @rhythm.get_ready }
}

// What changes as the minutes go by.
pub data Progress { pace: Pace, minutes_left: Map<TaskId, Size> }

fn Progress.left(self, task: Task) -> Int { @minutes_left.get(task.id) else 0 }

pub spec fn Progress.left_of(self, id: TaskId) -> Int { @minutes_left.get(id) else 0 }

fn Progress.time_to_finish(self, task: Task) -> Int { @pace.warm_up_left + @left(task) }

fn Progress.time_to_start(self, task: Task) -> Int {
  @pace.warm_up_left + min(@left(task), shortest_period)
}

fn Progress.is_working_on(self, task: Task) -> Bool { @pace.last.task_id() == task.id }

// The rules for a plan. Work never takes a minute of an appointment or of getting ready for one, no
// task comes before its time, and one that needs concentration is never in a gap that's shorter
// than her minimum.
pub spec fn Planner.allows(self, minute: Int, activity: Activity) -> Bool {
  id = activity.task_id() else return true
  @hours.has(minute) and @calendar().is_clear(minute) and any task in @tasks {
    task.id == id
      and minute >= (task.not_before else 0)
      and (not task.needs_concentration
        or @calendar().gap_around(@hours, minute).length() >= @rhythm.minimum_gap)
  }
}

// Returns the gap that she's in, or would begin by starting work now. It leaves out its opening
// break, which only her pace can tell.
fn Planner.gap_at(self, now: Int, pace: Pace) -> Span {
  require @hours.has(now)

  gap = @calendar().gap_around(@hours, now)
  Span { start: max(gap.start, now - pace.undisturbed), end: gap.end }
}

// This task isn't waiting, and if it needs concentration, her gap has the minimum from `begun` on.
pub spec fn Planner.has_minimum_from(self, begun: Int, id: TaskId, now: Int) -> Bool {
  @hours.has(now) and any task in @tasks {
    task.id == id
      and now >= (task.not_before else 0)
      and (not task.needs_concentration
        or @calendar().gap_around(@hours, now).end - begun >= @rhythm.minimum_gap)
  }
}

// She's on a break that she hasn't put off, and more rest is owed.
pub spec fn Planner.is_mid_break(self, minute: Int, pace: Pace) -> Bool {
  pace.last == :rest and pace.strain != 0 and @no_break_before <= minute
}

// Whether the rules leave room to begin a task now. It can be finished in this gap, or else have
// ten minutes after its warm-up, though concentration isn't owed the tail end of a gap.
pub spec fn Planner.fits(self, task: Task, now: Int, left: Int, pace: Pace) -> Bool {
  if left <= 0 or now < (task.not_before else 0) { return false }
  if not (@hours.has(now) and @calendar().is_clear(now)) { return false }

  (gap, warm_up) = (@gap_at(now, pace), pace.warm_up_left)
  minimum = if task.needs_concentration { @rhythm.minimum_gap } else { 0 }
  gap.end - gap.start >= minimum
    and (now + warm_up + left <= gap.end
      or now + max(warm_up + promised.shortest_period, minimum) <= gap.end)
}

// A period of work ends with its gap, or once she has earned a whole break and isn't putting it
// off.
pub spec fn Planner.period_end(self, now: Int, pace: Pace) -> Int {
  require @hours.has(now)

  earned_at = now + @rhythm.focus - pace.strain.ceil_div(@rhythm.rest)
  min(@calendar().gap_around(@hours, now).end, max(earned_at, @no_break_before))
}

// She's on a task that isn't finished, and is still allowed.
pub spec fn Planner.can_go_on(self, id: TaskId, now: Int, progress: Progress) -> Bool {
  progress.pace.is_on(id)
    and progress.left_of(id) > 0
    and @allows(now, :focus(id))
    and @has_minimum_from(now - progress.pace.undisturbed, id, now)
}

// Each concentration task in a plan has her minimum between any opening break and its gap's end.
pub spec fn Planner.leaves_out_opening_breaks(
  self,
  start: Int,
  minutes: [Activity],
  was_opening: Bool,
) -> Bool {
  every i, activity in minutes {
    every paid in 0..=i {
      if activity.task_id() is some(id) and is_opening_after(minutes[..paid], was_opening) {
        @has_minimum_from(start + paid, id, start + i)
      }
    }
  }
}

// Plans the rest of the day, supposing that each task takes just the time that it has left.
pub fn Planner.plan(self, start: Minute, take progress: Progress) -> Timeline {
  require @hours.has(start) and progress.pace.is_possible_at(start)
  claim result.start == start and result.end() == @hours.end
  claim every i, activity in result.minutes { @allows(start + i, activity) }
  claim every i, activity in result.minutes { activity.keeps(@calendar(), start + i) }

  // The claim below about each minute covers this, but the proof of `Day.plan` needs it.
  claim any order: Order { result.minutes[0] == @decide_by(order, start, old progress) }

  claim if @is_mid_break(start, old progress.pace) { not result.minutes[0].is_work() }

  claim has_no_false_starts(
    result.minutes,
    old progress.pace.last.task_id(),
    old progress.minutes_left,
  )

  // No opening break is counted toward a task's minimum gap.
  spec was_opening = old progress.pace.undisturbed == 0
  claim @leaves_out_opening_breaks(start, result.minutes, was_opening)

  // All that's claimed of `decide` holds for each minute of the plan.
  claim every i, activity in result.minutes {
    by_then = @progress_after(old progress, result.minutes[..i])
    by_then.pace.is_possible_at(start + i) and activity == @decide(start + i, by_then)
  }

  // If going due first would finish every due task in time, so does the plan.
  claim if @meets_due_times(:due_first, 0, start, old progress) {
    every task in @tasks {
      if task.due_by is some(due) {
        result.focus_before(due, task.id) >= (old progress).left_of(task.id)
      }
    }
  }

  var minutes = List<Activity>()
  for now in start..@hours.end {
    invariant progress.pace.is_possible_at(now)
    invariant @keeps_due_times(start, old progress, minutes, progress)
    invariant if now > start {
      any first: Order { minutes[0] == @decide_by(first, start, old progress) }
    }

    invariant if now > start and @is_mid_break(start, old progress.pace) {
      not minutes[0].is_work()
    }

    invariant identical(progress, @progress_after(old progress, minutes))

    invariant @keeps_periods_whole(start, old progress, minutes, progress)
    invariant @leaves_out_opening_breaks(start, minutes, was_opening)
    invariant every paid in 0..=minutes.size {
      if is_opening_after(minutes[..paid], was_opening) {
        progress.pace.undisturbed <= minutes.size - paid
      }
    }

    spec before = progress
    spec order = @order_at(now, progress)
    activity = @decide(now, progress)
    @pass(edit progress, activity)
    proof periods_stay_whole(
      self,
      order,
      start,
      old progress,
      minutes,
      now,
      before,
      activity,
      progress,
    )
    proof due_times_stay_kept(self, start, old progress, minutes, now, before, activity, progress)
    minutes.push(activity)
  }

  prove if @meets_due_times(:due_first, 0, start, old progress) {
    not @has_task_due_by(minutes_in_day, progress)
  }

  Timeline { start, minutes }
}

fn Planner.pass(self, edit progress: Progress, activity: Activity) {
  claim progress.pace == (old progress.pace).after(activity, @rhythm, @appointments)
  claim every id: TaskId {
    progress.left_of(id) == (old progress).left_of(id) - if activity == :focus(id) { 1 } else { 0 }
  }

  progress.pace.pass(activity, @rhythm, @appointments)
  if activity is :focus(id) { progress.minutes_left.get_or_insert(id, 0) -= 1 }
}

fn Planner.passed(self, take progress: Progress, activity: Activity) -> Progress {
  @pass(edit progress, activity)
  progress
}

// How she'll be doing once these minutes have gone by.
pub spec fn Planner.progress_after(self, progress: Progress, minutes: [Activity]) -> Progress {
  last = minutes.last() else return progress
  @passed(@progress_after(progress, minutes[..minutes.size - 1]), last)
}

pub fn Planner.decide(self, now: Minute, progress: Progress) -> Activity {
  require @hours.has(now) and progress.pace.is_possible_at(now)
  claim never panics

  // The usual choice stands just if every due task would still be 15 minutes early.
  spec can_wait = @meets_due_times(:usual, promised.margin, now, progress)
  claim result == @decide_by(if can_wait { :usual } else { :due_first }, now, progress)

  @decide_by(@order_at(now, progress), now, progress)
}

// What's claimed here holds in either order, and so of `decide`.
pub fn Planner.decide_by(self, order: Order, now: Minute, progress: Progress) -> Activity {
  require @hours.has(now)
  claim never panics
  claim @allows(now, result)
  claim if result.task_id() is some(id) {
    @has_minimum_from(now - progress.pace.undisturbed, id, now)
  }

  claim (result is :appointment(_)) == not is_free(@appointments, now)
  claim result.keeps(@calendar(), now)

  // She's never sent straight back to full focus while a warm-up is due.
  claim if result is :focus(_) { progress.pace.warm_up_left <= 0 }
  claim if result is :warm_up(_) { progress.pace.warm_up_left > 0 }

  // No minute is wasted. If any task fits, it goes to work or to a break that's due.
  claim if result == :rest { progress.pace.strain > 0 }
  claim if result == :free { progress.pace.strain == 0 }
  claim every task in @tasks {
    if @fits(task, now, progress.left(task), progress.pace) {
      result.is_work() or (result == :rest and progress.pace.may_break(@rhythm))
    }
  }

  // A task is only begun if its period has ten minutes left, or enough to finish it.
  spec time_left = @period_end(now, progress.pace) - now
  claim if result.task_id() is some(id) {
    progress.left_of(id) > 0
      and time_left
        >= if progress.pace.last.task_id() == id {
          1
        } else {
          min(promised.shortest_period, progress.pace.warm_up_left + progress.left_of(id))
        }
  }

  // She stays with it until the period ends, and then her break comes.
  claim if progress.pace.thread is some(id) and @can_go_on(id, now, progress) {
    if time_left > 0 { result.task_id() == id } else { result == :rest }
  }

  if @calendar().activity_at(now) is some(booked) { return booked }

  // No task is worth choosing in the middle of a break.
  pace = progress.pace
  if pace.last == :rest and pace.strain > 0 and now >= @no_break_before { return :rest }

  task = @choose_task(order, now, progress) else return if pace.strain > 0 { :rest } else { :free }
  if @needs_break_before(task, now, progress) { return :rest }
  if pace.warm_up_left > 0 { :warm_up(task.id) } else { :focus(task.id) }
}

fn Planner.is_candidate(self, task: Task, now: Minute, gap: Span, progress: Progress) -> Bool {
  task.is_allowed(now, gap, @rhythm.minimum_gap) and progress.left(task) > 0
}

// She's on a task that's still allowed, or else the gap has room to begin it.
spec fn Planner.may_take(self, task: Task, now: Minute, progress: Progress) -> Bool {
  require @hours.has(now)

  gap = @gap_at(now, progress.pace)
  @is_candidate(task, now, gap, progress)
    and (progress.is_working_on(task) or now + progress.time_to_start(task) <= gap.end)
}

fn Planner.choose_task(self, order: Order, now: Minute, progress: Progress) -> Task? {
  require @hours.has(now)
  claim never panics
  claim if result is some(task) { @tasks.has(task) and @may_take(task, now, progress) }
  claim every task in @tasks {
    if @may_take(task, now, progress) and progress.is_working_on(task) { result?.id == task.id }
  }

  claim every task in @tasks {
    if @fits(task, now, progress.left(task), progress.pace) { result is not none }
  }

  gap = @gap_at(now, progress.pace)
  room = gap.end - now

  // Neither a due time nor the end of another task's wait cuts a period short.
  if progress.pace.last.task_id() is some(id) {
    current = @tasks.first_where(task => task.id == id and @is_candidate(task, now, gap, progress))
    if current is some(task) { return task }
  }

  worthwhile = @tasks.filter(
    task => @is_candidate(task, now, gap, progress) and progress.time_to_start(task) <= room
  )
  if order == :due_first and earliest_due(worthwhile) is some(task) { return task }

  // She stays with a task until it's done or its gap ends.
  thread = progress.pace.thread
  if worthwhile.first_where(task => thread == task.id) is some(task) { return task }

  // A long gap goes to concentration, but the tail end of one is only a scrap.
  is_scrap = room < @rhythm.minimum_gap and thread is not none
  if not is_scrap and worthwhile.first_where(task => task.needs_concentration) is some(task) {
    return task
  }

  // A scrap goes to a task that fits whole, preferably a small one, or else to part of a small one.
  whole = worthwhile.filter(task => progress.time_to_finish(task) <= room)
  whole.min_by(task => task.needs_concentration)
    else worthwhile.first_where(task => not task.needs_concentration)
}

fn Planner.needs_break_before(self, task: Task, now: Minute, progress: Progress) -> Bool {
  pace = progress.pace
  if pace.strain == 0 or @is_break_put_off(task, now, progress) { return false }

  // A break lasts until nothing is owed, and any that an appointment held up is taken after it.
  if pace.last is :rest | :appointment(_) | :get_ready(_) { return true }

  needed = if progress.is_working_on(task) { 1 } else { progress.time_to_start(task) }
  pace.minutes_until_break(@rhythm) < needed
}

// A task can begin at the moment that she puts a break off. After that, the time that's left is
// only for the task that she's on.
fn Planner.is_break_put_off(self, task: Task, now: Minute, progress: Progress) -> Bool {
  needed = if progress.is_working_on(task) { 1 } else { shortest_period }
  now + needed <= @no_break_before
}
