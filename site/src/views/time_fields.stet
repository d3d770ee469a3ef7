// The fields for a task's Not before and Due by, either of which may be left empty.
import icons { Icon }
import time { TimeOfDay }
import ../rules/todo { Task, are_in_order }
import ./clock_notice { ClockNotice }
import ./wording { end_minute, start_minute, time_of_day }

pub data TimesDraft { not_before: TimeOfDay? = none, due_by: TimeOfDay? = none }

pub fn TimesDraft.of(task: Task) -> TimesDraft {
  TimesDraft { not_before: task.not_before.map(time_of_day), due_by: task.due_by.map(time_of_day) }
}

fn TimesDraft.is_in_order(self) -> Bool {
  are_in_order(@not_before.map(start_minute), @due_by.map(end_minute))
}

pub fn TimesDraft.set_on(self, task: Task) -> Task? {
  if not @is_in_order() { return none }
  Task { ..task, not_before: @not_before.map(start_minute), due_by: @due_by.map(end_minute) }
}

pub view TimeFields(edit times: TimesDraft) {
  <ClockNotice/>
  <div class="times">
    <TimeField label="Not before" entered={edit @times.not_before}/>
    <TimeField label="Due by" entered={edit @times.due_by}/>
  </div>
  if not @times.is_in_order() {
    <small class="danger" role="alert">"Due by has to be later than Not before."</small>
  }
}

// Not every browser's own field has a way to empty it.
view TimeField(label: Str, edit entered: TimeOfDay?) {
  // A half-typed time is none already, so only a new field gets rid of it.
  var cleared = 0

  <div class="time">
    <label>{label} <input type="time" key={@cleared} value={edit @entered}/></label>
    <button
      type="button"
      class="ghost icon small"
      aria-label="Clear {label}"
      on.click={(@entered, @cleared) = (none, @cleared + 1)}
    >
      <Icon name={icons.x}/>
    </button>
  </div>
}
