// Today's tasks, in the order that she wants them done.
import icons { Icon }
import extra/sortable { Sortable }
import widgets/menus
import ../rules/todo { ListedStatus, Task, TaskId }
import ../today
import ./due_notes { FinishNote }
import ./forms
import ./task_form { AddTask }
import ./undo
import ./wording { length_text, task_tone, time_text }

pub view TaskList() {
  live tasks = today.day.agenda.listed_tasks()

  fn reorder(move: sortable.Move<TaskId>) {
    var ids = @tasks.map(it => it.id)
    move.apply(edit ids, id => id)
    today.change(:reorder(ids))
  }

  <section class="panel tasks" aria-label="Tasks" tabindex="-1">
    <header>
      <h2>"Tasks"</h2>
      if not @tasks.is_empty() {
        <small class="muted">
          "{@tasks.count(it => it.status == :done)} of {@tasks.size} done"
        </small>
      }
    </header>
    if @tasks.is_empty() {
      <p class="muted">"List what you mean to do today. A rough estimate is enough."</p>
    } else {
      <Sortable
        items={@tasks}
        id={it => it.id}
        name={it => it.title}
        label="Tasks in order"
        on.move={reorder(value)}
      >
        view row(task) { <TaskRow task={task}/> }
      </Sortable>
    }
    <AddTask/>
  </section>
}

view TaskRow(task: Task) {
  fn mark(status: ListedStatus) { today.change(:set_status(task.id, status)) }

  tone = task_tone(task)
  is_current = today.cue is some(cue) and cue.activity.task_id() == task.id

  <div class="entry tone-{tone.name} task-{task.status.name}">
    <input
      type="checkbox"
      aria-label="{task.title} is done"
      checked={task.status == :done}
      on.change={today.change(if checked { :tick(task.id) } else { :untick(task.id) })}
    />
    <div class="entry-text">
      <span class="title">{task.title}</span>
      <small><span class="swatch"></span>"{tone.label} · {progress_text(task)}"</small>
      if task.not_before is some(first) {
        <small class="task-times">"Not before {time_text(first)}"</small>
      }
      if task.due_by is some(due) { <small class="task-times">"Due by {time_text(due)}"</small> }
      <FinishNote task={task}/>
      if shortfall(task) is some(warning) { <small class="warning">{warning}</small> }
      if task.status == :postponed { <small>"Left for tomorrow"</small> }
    </div>
    if not is_current and today.day.can_pick(task.id) {
      <button
        class="ghost icon small"
        aria-label="Work on {task.title} now"
        data-tip="Work on this now"
        on.click={today.run(:pick(task.id))}
      >
        <Icon name={icons.play}/>
      </button>
    }
    if is_current { <span class="badge primary">"Now"</span> }
    <menus.Menu class="ghost icon small" aria-label="Options for {task.title}">
      view label() { <Icon name={icons.ellipsis}/> }
      <menus.MenuItem on.click={forms.open(:task(task))}>"Edit"</menus.MenuItem>
      if task.status == :open {
        <menus.MenuItem on.click={mark(:postponed)}>"Leave for tomorrow"</menus.MenuItem>
      }
      if task.status == :postponed {
        <menus.MenuItem on.click={mark(:open)}>"Do it today"</menus.MenuItem>
      }
      <menus.MenuItem on.click={remove(task)}>"Remove"</menus.MenuItem>
    </menus.Menu>
  </div>
}

fn progress_text(task: Task) -> Text {
  spent = today.day.log.minutes_on(task.id)
  if spent == 0 { return length_text(task.estimate) }
  "{length_text(spent)} of {length_text(task.estimate)}"
}

// Says so if the plan doesn't have room for all of a task.
fn shortfall(task: Task) -> Text? {
  if task.status != :open or not today.day.has_time_left() { return none }

  planned = today.plan.minutes_of(:focus(task.id))
  missing = today.day.minutes_left(task) - planned
  if missing == 0 { return none }
  if planned > 0 { return "{length_text(missing)} of it won't fit today" }
  if task.is_waiting_at(today.plan.end() - 1) { return "Its wait lasts to the end of your day" }
  if task.needs_concentration {
    "No long enough gap is left for it"
  } else {
    "No room is left for it"
  }
}

fn remove(task: Task) {
  undo.change("Removed {task.title}", :remove_task(task.id), :set_status(task.id, task.status))
}
