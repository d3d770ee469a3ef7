fn with_tasks(titles: [Str]) -> Agenda {
  var agenda = Agenda {}
  for title in titles { agenda.apply(:add_task(Task { title, estimate: 10 })) }
  agenda
}

fn titles(tasks: [Task]) -> List<Text> { tasks.map(task => task.title) }

test "a new task goes last, even after a reordering" {
  var agenda = with_tasks(["a", "b", "c"])
  agenda.apply(:reorder([2, 0, 1]))
  agenda.apply(:add_task(Task { title: "d", estimate: 10 }))
  expect titles(agenda.listed_tasks()) == ["c", "a", "b", "d"]
}

test "an edit leaves a task's place and status alone" {
  var agenda = with_tasks(["a", "b", "c"])
  agenda.apply(:set_status(2, :done))
  agenda.apply(:edit_task(agenda.tasks[2], Task { title: "z", estimate: 10 }))
  expect titles(agenda.listed_tasks()) == ["a", "b", "z"]
  expect titles(agenda.open_tasks()) == ["a", "b"]
}

test "a removed task leaves the list, but can still own minutes" {
  var agenda = with_tasks(["a", "b"])
  agenda.apply(:remove_task(0))
  expect titles(agenda.listed_tasks()) == ["b"]
  expect agenda.can_log(:focus(0)) and not agenda.can_log(:focus(2))
}

test "a change to a task that isn't there does nothing" {
  var agenda = with_tasks(["a"])
  agenda.apply(:set_status(1, :done))
  expect agenda == with_tasks(["a"])
}
