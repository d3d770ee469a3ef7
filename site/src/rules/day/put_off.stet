// Putting off a break that has come, for the one task that she goes on with. Only this file changes
// `no_break_before`, which the planner reads.
part of day

const put_off_length = 10

// Whether the plan begins with a break, though she may have taken some of it already.
fn Day.has_break_come(self) -> Bool {
  @has_time_left() and @planner().decide(@now(), @progress()) == :rest
}

fn Day.put_off_break(edit self) { @no_break_before = @now() + put_off_length }

// Puts the break off for the planner's choice of task. That counts as picked, or else a change to
// her list in its first minute could lead the planner to another.
fn Day.work_instead(edit self) {
  @mode = :working
  @put_off_break()
  @picked = @activity().task_id()
}

// Returns the task that a break is being put off for.
fn Day.put_off_for(self) -> TaskId? {
  if @now() < @no_break_before { @activity().task_id() } else { none }
}

// She has left her task, so it's no longer picked, and the usual rules for breaks apply.
fn Day.end_put_off(edit self) { (@picked, @no_break_before) = (none, 0) }

// A change or a correction can stop that task without naming it, as a new minimum gap may. So each
// passes what `put_off_for` was beforehand, and never hands the minutes that are left to another.
fn Day.end_put_off_unless_still_for(edit self, task: TaskId?) {
  if @put_off_for() != task { @end_put_off() }
}
