// The forms that add a task and edit one.
import editing { Draft }
import icons { Icon }
import unicode
import widgets/dialog
import ../rules/todo { Estimate, Task }
import ../today
import ./minutes_field { MinutesField, MinutesInput, Problem, refusal }
import ./time_fields { TimeFields, TimesDraft }

data TaskDraft {
  title: Text = "",
  estimate: Draft<Int> = Draft<Int>.of(30),
  needs_concentration: Bool = false,
  times: TimesDraft = TimesDraft {},
}

fn TaskDraft.task(self) -> Task? {
  title = unicode.trim(@title)
  if title.is_empty() { return none }
  estimate = try Estimate.of(try @estimate.value())
  @times.set_on(Task { title, estimate, needs_concentration: @needs_concentration })
}

// This outlasts its form, which goes when the day ends or the sample opens.
var new_task = TaskDraft {}

// Most tasks have no times, so those fields stay out of her way until she asks for them.
var shows_times = false

pub view AddTask() {
  // Each task gets a new form, or else the browser would mark the emptied title as a mistake.
  var added = 0
  var was_refused = false

  live problem = refusal<Estimate>(@new_task.estimate, @was_refused)

  fn add() {
    entered = @new_task.task()
    @was_refused = entered is none
    today.change(:add_task(entered else return))
    (@new_task, @shows_times) = (TaskDraft {}, false)
    @added += 1
    Window.focus("new-task")
  }

  // A time that's out of sight is never saved.
  fn toggle_times() {
    (@shows_times, @new_task.times) = (not @shows_times, TimesDraft {})
  }

  <form class="adder" key={@added} on.submit={add()}>
    <input
      id="new-task"
      aria-label="New task"
      placeholder="What needs doing?"
      autocomplete="off"
      required
      pattern=`.*\S.*`
      value={edit @new_task.title}
    />
    <div class="details">
      <span class="input">
        <MinutesInput
          label="Estimate in minutes"
          typed={edit @new_task.estimate}
          is_refused={@problem is not none}
        />
        <span>"min"</span>
      </span>
      <label>
        <input type="checkbox" checked={edit @new_task.needs_concentration}/>"Needs concentration"
      </label>
      <button aria-label="Add task"><Icon name={icons.plus}/>"Add"</button>
    </div>
    <Problem problem={@problem}/>
    <button
      type="button"
      class="ghost small reveal"
      aria-expanded={@shows_times}
      on.click={toggle_times()}
    >
      <Icon name={icons.clock}/>
      if @shows_times { "Leave out the times" } else { "Give it a time" }
    </button>
    if @shows_times { <TimeFields times={edit @new_task.times}/> }
  </form>
}

pub view EditTask(task: Task, on.close) {
  var draft = TaskDraft {
    title: task.title,
    estimate: Draft<Int>.of(task.estimate),
    needs_concentration: task.needs_concentration,
    times: TimesDraft.of(task),
  }

  var was_refused = false

  fn save() {
    entered = @draft.task() else {
      @was_refused = true
      return
    }

    today.change(:edit_task(task, entered))
    on.close()
  }

  <dialog.Dialog aria-label="Edit task" on.close={on.close()}>
    <form on.submit={save()}>
      <h2>"Edit task"</h2>
      <label>"Task" <input required pattern=`.*\S.*` value={edit @draft.title}/></label>
      <MinutesField
        label="Estimated minutes"
        typed={edit @draft.estimate}
        problem={refusal<Estimate>(@draft.estimate, @was_refused)}
      />
      <label>
        <input type="checkbox" checked={edit @draft.needs_concentration}/>"It needs concentration"
      </label>
      <TimeFields times={edit @draft.times}/>
      <footer>
        <button type="button" on.click={on.close()}>"Cancel"</button>
        <button class="primary">"Save"</button>
      </footer>
    </form>
  </dialog.Dialog>
}
