// Hands the day to the planner, and says what its plan keeps to.
part of day

fn Day.planner(self) -> Planner {
  require @has_time_left()
  claim result.tasks == @agenda.open_tasks() and result.appointments == @agenda.appointments
  claim result.hours == @hours() and result.rhythm == @agenda.rhythm
  claim if @mode == :working { result.no_break_before == @no_break_before }

  Planner {
    tasks: @agenda.open_tasks(),
    appointments: @agenda.appointments,
    hours: @hours(),
    rhythm: @agenda.rhythm,
    no_break_before: if @mode == :working { @no_break_before } else { 0 },
  }
}

fn Day.progress(self) -> Progress {
  claim result.pace == @pace()
  claim every task in @agenda.tasks { result.minutes_left.get(task.id) == @minutes_left(task) }

  Progress { pace: @pace(), minutes_left: Map.of(@agenda.tasks, it => (it.id, @minutes_left(it))) }
}

pub fn Day.minutes_left(self, task: Task) -> Size {
  task.minutes_left(@log.minutes_of(:focus(task.id)))
}

// The rules for a plan, said of her own agenda and not of what the planner was given.
pub spec fn Day.allows(self, minute: Int, activity: Activity) -> Bool {
  id = activity.task_id() else return true
  task = @agenda.tasks.get(id) else return false
  if not (@has_time_left() and @hours().has(minute)) { return false }
  if minute < (task.not_before else 0) { return false }

  gap = @agenda.calendar().gap_around(@hours(), minute)
  is_long_enough = not task.needs_concentration or gap.end - gap.start >= @agenda.rhythm.minimum_gap
  task.status == :open and @agenda.calendar().is_clear(minute) and is_long_enough
}

// If she worked through this minute, she'd have too little time to get ready for a meeting.
spec fn Day.would_be_rushed(self, minute: Int) -> Bool {
  any it in @agenda.appointments {
    time_between = it.span.start - (minute + 1)
    not (it.is_canceled or it.is_restful) and 0 <= time_between < @agenda.rhythm.get_ready
  }
}

// One of her open tasks fits in this gap, and no break is due.
pub spec fn Day.has_work_to_do(self) -> Bool {
  if not @is_clear_at(@now()) { return false }
  @has_time_left() and not @pace().may_break(@agenda.rhythm) and any task in @agenda.tasks {
    task.status == :open and @planner().fits(task, @now(), @minutes_left(task), @pace())
  }
}

// Returns the plan for the rest of the day. If she's away or interrupted, it's the plan that she'd
// have if she came back as soon as she could.
pub fn Day.plan(self) -> Timeline {
  claim result.start == @now()
  claim result.end() == if @has_time_left() { @agenda.ends_at } else { @now() }
  claim every i, activity in result.minutes { @allows(result.start + i, activity) }
  claim every i, activity in result.minutes { activity.keeps(@agenda.calendar(), result.start + i) }

  claim every i, activity in result.minutes {
    not (activity.is_work() and @would_be_rushed(result.start + i))
  }

  // Once she's resting, the plan doesn't go back to work until nothing is owed.
  claim if @mode == :resting and @has_time_left() and result.minutes[0].is_work() {
    @pace().strain == 0
  }

  claim has_no_false_starts(result.minutes, @pace().last.task_id(), @progress().minutes_left)
  claim if @has_time_left() {
    @planner().leaves_out_opening_breaks(@now(), result.minutes, @hours().start == @now())
  }

  // If going due first would finish every open due task in time, so does the plan.
  claim if @has_time_left() and @planner().meets_due_times(:due_first, 0, @now(), @progress()) {
    every task in @agenda.tasks {
      if task.status == :open and task.due_by is some(due) {
        result.focus_before(due, task.id) >= @minutes_left(task)
      }
    }
  }

  claim if @has_work_to_do() { result.minutes[0].is_work() }
  claim if @has_time_left() { result == @planner().plan(@now(), @progress()) }

  proof work_is_planned(self)
  if not @has_time_left() { return Timeline { start: @now() } }
  @planner().plan(@now(), @progress())
}
