import test_tabs { css, open_tab, wait }
import ../steps { add_task, choose_option, task_rows, timer }

with test_tabs

test "the sample plays by itself until it's paused" {
  tab = open_tab("/")
  tab.click("Watch a sample day")
  wait(150ms * 35 + 50ms)
  tab.click("Pause")
  wait(5s)
  expect tab.texts(css(".clock")) == ["9:35 AM"]
  expect timer(tab) == "Stand-up | until 9:45 AM | 0m"
  expect tab.texts(css(".task-times")) == ["Not before 2:30 PM", "Due by 11:30 AM"]
}

test "nothing that's done in the sample reaches her own day, not even a late Undo" {
  tab = open_tab("/")
  add_task(tab, "Mail", 15)
  saved = tab.stored(:local, "day")
  tab.click("Watch a sample day")
  tab.click("Pause")
  tab.click("Draft the grant proposal is done")
  choose_option(tab, "Draft the grant proposal", "Remove")
  tab.click("Leave the sample")
  tab.click("Undo")
  expect task_rows(tab) == ["Mail Small task · 15m"]
  expect saved is not none and tab.stored(:local, "day") == saved
}

test "Undo brings back her own task, though the sample is on show" {
  tab = open_tab("/")
  add_task(tab, "Mail", 15)
  choose_option(tab, "Mail", "Remove")
  for button in ["Watch a sample day", "Undo", "Leave the sample"] { tab.click(button) }
  expect task_rows(tab) == ["Mail Small task · 15m"]
}

test "a task that she has half typed is still there after the sample" {
  tab = open_tab("/")
  tab.type("New task", "Ring the")
  for button in ["Watch a sample day", "Leave the sample"] { tab.click(button) }
  expect tab.value("New task") == "Ring the"
}
