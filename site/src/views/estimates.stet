// The table that sets each estimate beside the time that was spent.
import fields
import extra/data_table
import ../rules/review { Outcome, outcomes }
import ../rules/todo { TaskId }
import ../today
import ./wording { Tone, length_text, task_tone, time_text }

data Row {
  id: TaskId,
  title: Text,
  is_done: Bool,
  is_removed: Bool,
  tone: Tone,
  estimate: Int,
  spent: Int,
  warm_up: Int,
  difference: Int?,
  due_note: Text?,
  is_missed: Bool,
}

Row is fields.Fields

fn Row.of(outcome: Outcome) -> Row {
  task = outcome.task
  Row {
    id: task.id,
    title: task.title,
    is_done: task.status == :done,
    is_removed: task.is_removed(),
    tone: task_tone(task),
    estimate: task.estimate,
    spent: outcome.spent,
    warm_up: outcome.warm_up,
    difference: outcome.difference(),
    due_note: due_note(outcome),
    is_missed: outcome.verdict is some(:late(_) | :unfinished),
  }
}

fn due_note(outcome: Outcome) -> Text? {
  due = "due by {time_text(try outcome.task.due_by)}"
  match outcome.verdict {
    some(:in_time) => "{due}: in time"
    some(:late(by)) => "{due}: {length_text(by)} late"
    some(:unfinished) => "{due}: unfinished"
    none => due
  }
}

pub view Estimates() {
  live rows = outcomes(today.day).map(Row.of)
  live longest = @rows.map(row => max(row.estimate, row.spent)).max() else 1
  live columns = [
    data_table.column("title", "Task", cell_class: "wrap"),
    data_table.column("bars", "Comparison", cell_class: "wide-only", has_data: false),
    data_table.column("estimate", "Estimate"),
    data_table.column("spent", "Spent"),
    data_table.column("difference", "Difference"),
  ]
  live table = data_table.table(@rows, row => "{row.id}", @columns, is_paged: false)

  <data_table.Table table={@table} label="Estimates and time spent" empty="There were no tasks.">
    view cell(row, field) {
      match field {
        "title" => <TaskCell row={row}/>
        "bars" => <Bars row={row} longest={@longest}/>
        "estimate" => "{length_text(row.estimate)}"
        "spent" => "{length_text(row.spent)}"
        else => <Difference row={row}/>
      }
    }
  </data_table.Table>
}

// The day may have ended before she ticked a task off, so she still can.
view TaskCell(row: Row) {
  <div class="entry">
    <input
      type="checkbox"
      aria-label="{row.title} is done"
      checked={row.is_done}
      on.change={today.change(if checked { :tick(row.id) } else { :untick(row.id) })}
    />
    <div class="entry-text">
      <span class="title">{row.title}</span>
      if row.warm_up > 0 { <small>"with {length_text(row.warm_up)} of warm-up"</small> }
      if row.due_note is some(note) {
        <small class="due" class.warning={row.is_missed}>{note}</small>
      }
      if row.is_removed { <small>"removed from the list"</small> }
    </div>
  </div>
}

view Bars(row: Row, longest: Int) {
  scale = 100.0 / F64(longest)

  <div class="bars tone-{row.tone.name}" aria-hidden="true">
    <div class="estimated" style.width="{F64(row.estimate) * scale}%"></div>
    <div class="spent" style.width="{F64(row.spent) * scale}%"></div>
  </div>
}

view Difference(row: Row) {
  match row.difference {
    some(_) if row.spent == 0 => <span class="muted">"not timed"</span>
    some(0) => <span class="badge success">"spot on"</span>
    some(over) if over > 0 => <span class="badge warning">"{length_text(over)} over"</span>
    some(under) => <span class="badge success">"{length_text(-under)} under"</span>
    none => <span class="muted">"unfinished"</span>
  }
}
