// The things that she means to do today.
import json { Json }
import ./edits { merged }
import ./minutes { Minute, Span, minutes_in_day }
import ./promised

// A task that outlasts its estimate is given this many more minutes at a time.
pub const extension = 10

pub type TaskId = Size
pub type Estimate = Int where 1 <= it <= minutes_in_day, "Enter from 1 to 1440 minutes."
pub type Status = open | done | postponed | removed
pub Status is Json

// The statuses that can simply be set. Removing depends on whether the task is done.
pub type ListedStatus = Status where it != :removed

// What a task was when she removed it.
pub type Removal = while_unfinished | once_done

pub fn are_in_order(not_before: Minute?, due_by: Minute?) -> Bool {
  (some(first), some(due)) = (not_before, due_by) else return true
  first < due
}

pub data Task {
  key id: TaskId = 0,
  title: Text,
  estimate: Estimate,
  needs_concentration: Bool = false,
  status: Status = :open,
  // A task with a lower rank comes earlier in the list.
  rank: Int = 0,
  // What it was when she ticked it off, and goes back to if she unticks it.
  before_done: Status = :open,
  not_before: Minute? = none,
  due_by: Minute? = none,
  // She removed it once it was done, which leaves its status alone. Read this through `removal`.
  is_cleared: Bool = false,
} where are_in_order(not_before, due_by)

pub Task is Json

// One that she removed once it was done stays off her list whether or not it stays ticked. One that
// she removed while it was unfinished comes back for as long as it's ticked.
pub fn Task.removal(self) -> Removal? {
  match @status {
    :done | :removed if @is_cleared => :once_done
    :removed => :while_unfinished
    :open | :done | :postponed => none
  }
}

pub fn Task.is_removed(self) -> Bool { @removal() is not none }

// A done task keeps its tick, for the comparison at the end of the day.
pub fn Task.remove(edit self) {
  @is_cleared = @status == :done
  if not @is_cleared { @status = :removed }
}

// This also puts a removed task back on her list.
pub fn Task.set_status(edit self, status: ListedStatus) { (@status, @is_cleared) = (status, false) }

pub fn Task.tick(edit self) {
  if @status != :done { @before_done = replace(edit @status, :done) }
}

pub fn Task.untick(edit self) {
  if @status == :done {
    @status = if @is_removed() { :removed } else { @before_done }
  }
}

// Not before and Due by count as one field, so that two saves can't put them out of order.
fn Task.times(self) -> (Minute?, Minute?) { (@not_before, @due_by) }

// A save takes each field that she changed in the dialog, and leaves every other as it is by then.
pub spec fn Task.after_saving(self, opened: Task, entered: Task) -> Task {
  keeps_times = entered.not_before == opened.not_before and entered.due_by == opened.due_by
  keeps_kind = entered.needs_concentration == opened.needs_concentration
  Task {
    ..self,
    title: if entered.title == opened.title { @title } else { entered.title },
    estimate: if entered.estimate == opened.estimate { @estimate } else { entered.estimate },
    needs_concentration: if keeps_kind {
      @needs_concentration
    } else {
      entered.needs_concentration
    },
    not_before: if keeps_times { @not_before } else { entered.not_before },
    due_by: if keeps_times { @due_by } else { entered.due_by },
  }
}

// Returns the task with the changes that she has made in its dialog.
pub fn Task.edited(self, opened: Task, entered: Task) -> Task {
  claim result == @after_saving(opened, entered)

  (not_before, due_by) = merged(@times(), opened.times(), entered.times())
  Task {
    ..self,
    title: merged(@title, opened.title, entered.title),
    estimate: merged(@estimate, opened.estimate, entered.estimate),
    needs_concentration: merged(
      @needs_concentration, opened.needs_concentration, entered.needs_concentration,
    ),
    not_before,
    due_by,
  }
}

pub fn Task.is_waiting_at(self, minute: Int) -> Bool {
  @not_before is some(first) and minute < first
}

// Whether a task may have this minute of this gap.
pub fn Task.is_allowed(self, minute: Int, gap: Span, minimum_gap: Int) -> Bool {
  not @is_waiting_at(minute) and (not @needs_concentration or gap.length() >= minimum_gap)
}

// Only she can say that a task is done, so there's always some of an open one left to plan.
pub fn Task.minutes_left(self, focused: Size) -> Size {
  claim if focused < @estimate {
    result == @estimate - focused
  } else {
    1 <= result <= promised.extension
  }

  if focused < @estimate { return @estimate - focused }
  extension - (focused - @estimate) % extension
}

// A tie goes to the first.
pub fn earliest_due(tasks: [Task]) -> Task? {
  tasks.filter(task => task.due_by is not none).min_by(task => task.due_by else 0)
}

test "a task that outlasts its estimate gets ten more minutes, and then ten more" {
  email = Task { title: "Email", estimate: 15 }
  expect [0, 14, 15, 24, 25].map(focused => email.minutes_left(focused)) == [15, 1, 10, 1, 10]
}
