import test_tabs { BrowserTab, css, open_tab }
import ../steps {
  add_task, choose_option, come_back_after, coming_up, logged, open_quiet_tab, plan_new_day,
  task_rows, timer,
}

with test_tabs

const out_of_order = "Due by has to be later than Not before."

fn times(tab: BrowserTab) -> List<Text> { tab.texts(css(".tasks .task-times")) }

test "times are refused unless Due by is later, survive a reload, and go with the day" {
  set_time_limit(2m)
  tab = open_quiet_tab()
  add_task(tab, "Invoice", 20, not_before: "14:00", due_by: "14:00")
  expect tab.is_visible(out_of_order) and task_rows(tab).is_empty()
  tab.type("Due by", "01:00")
  expect not tab.is_visible(out_of_order)
  tab.click("Add task")
  expect tab.count(css(".times")) == 0
  tab.reload()
  expect times(tab) == ["Not before 2:00 PM", "Due by 1:00 AM"]
  tab.click("Start the day")
  plan_new_day(tab)
  expect task_rows(tab) == ["Invoice Small task · 20m"]
  expect coming_up(tab)[0] == "9:00 AM Invoice 20m"
}

test "an edit keeps, changes or clears each time, and saves nothing if they're out of order" {
  set_time_limit(2m)
  tab = open_tab("/")
  add_task(tab, "Invoice", 20, not_before: "10:00", due_by: "11:00")
  choose_option(tab, "Invoice", "Edit")
  tab.type("Task", "Oops")
  tab.type("Not before", "11:30")
  tab.click("Save")
  expect tab.is_visible(out_of_order)
  tab.click("Cancel")
  choose_option(tab, "Invoice", "Edit")
  for button in ["Clear Not before", "Save"] { tab.click(button) }
  expect times(tab) == ["Due by 11:00 AM"]
  choose_option(tab, "Invoice", "Edit")
  for button in ["Clear Due by", "Save"] { tab.click(button) }
  expect task_rows(tab) == ["Invoice Small task · 20m"]
}

test "4:00 is the day's start for Not before, and its end for Due by" {
  tab = open_tab("/")
  add_task(tab, "Report", 30, needs_concentration: true, not_before: "04:00")
  add_task(tab, "Invoice", 20, due_by: "04:00")
  expect coming_up(tab)[..2] == ["9:00 AM Report 30m", "9:30 AM Invoice 20m"]
}

test "times that she puts away aren't saved" {
  tab = open_tab("/")
  tab.click("Give it a time")
  tab.type("Due by", "11:00")
  tab.click("Leave out the times")
  add_task(tab, "Mail", 15)
  expect task_rows(tab) == ["Mail Small task · 15m"]
}

test "a task can't be picked until its time, and then the timer is ready and waits" {
  set_time_limit(2m)
  var tab = open_quiet_tab()
  add_task(tab, "Report", 60, needs_concentration: true, not_before: "10:00")
  add_task(tab, "Invoice", 20)
  expect coming_up(tab)[..4]
    == ["9:00 AM Invoice 20m", "9:20 AM Break 4m", "9:24 AM Free 36m", "10:00 AM Report 50m"]
  tab.click("Start the day")
  come_back_after(edit tab, 20m)
  tab.click("Done")
  come_back_after(edit tab, 39m)
  expect timer(tab) == "Nothing fits just now | until 10:00 AM | 0m"
  expect tab.is_visible("Each of your tasks is waiting for its time, or for a longer gap.")
  expect not tab.is_visible("Work on Report now")
  come_back_after(edit tab, 1m)
  expect timer(tab) == "Ready when you are | so far | 0m" and tab.is_visible("Work on Report now")
  come_back_after(edit tab, 5m)
  for button in ["Start focusing", "So far"] { tab.click(button) }
  expect logged(tab) == ["9:00 AM Invoice 20m", "9:20 AM Break 45m"]
}

test "the task that she's doing stops once she makes it wait, here until her day is over" {
  set_time_limit(2m)
  var tab = open_quiet_tab()
  add_task(tab, "Report", 60, needs_concentration: true)
  add_task(tab, "Invoice", 20)
  tab.click("Start the day")
  come_back_after(edit tab, 10m)
  choose_option(tab, "Report", "Edit")
  tab.type("Not before", "17:30")
  tab.click("Save")
  expect timer(tab) == "Invoice | until 9:30 AM | 2m"
  expect task_rows(tab)[0]
    == "Report Concentration · 10m of 1h Not before 5:30 PM Its wait lasts to the end of your day"
}
