import test_tabs { css, open_tab }
import ../steps { add_task, choose_option, task_rows }

with test_tabs

test "tasks are listed as they were entered, and are still there after a reload" {
  tab = open_tab("/")
  add_task(tab, "  Essay ", 90, needs_concentration: true)
  add_task(tab, "Mail", 15)
  tab.click("Mail is done")
  tab.reload()
  expect task_rows(tab) == ["Essay Concentration · 1h 30m", "Mail Small task · 15m"]
  expect tab.is_checked("Mail is done") and tab.is_visible("1 of 2 done")
}

test "a task with no title or no length isn't added, and what was typed stays" {
  tab = open_tab("/")
  add_task(tab, "   ", 15)
  add_task(tab, "Mail", 0)
  expect task_rows(tab).is_empty()
  expect tab.value("New task") == "Mail"
}

test "an edit is kept if it's saved, and not if it's canceled" {
  tab = open_tab("/")
  add_task(tab, "Bill", 5)
  add_task(tab, "Mail", 15)
  choose_option(tab, "Mail", "Edit")
  tab.type("Task", "Oops")
  tab.click("Cancel")
  choose_option(tab, "Mail", "Edit")
  tab.type("Estimated minutes", "60")
  tab.click("It needs concentration")
  tab.click("Save")
  expect task_rows(tab) == ["Bill Small task · 5m", "Mail Concentration · 1h"]
}

test "Undo puts a removed task back as it was" {
  tab = open_tab("/")
  add_task(tab, "Bill", 5)
  add_task(tab, "Mail", 15)
  choose_option(tab, "Bill", "Leave for tomorrow")
  choose_option(tab, "Bill", "Remove")
  expect task_rows(tab) == ["Mail Small task · 15m"]
  tab.click("Undo")
  expect task_rows(tab) == ["Bill Small task · 5m Left for tomorrow", "Mail Small task · 15m"]
}

test "a task can be dragged up the list" {
  tab = open_tab("/")
  add_task(tab, "Bill", 5)
  add_task(tab, "Mail", 15)
  tab.drag(css(".tasks .title", text: "Mail"), css(".tasks .title", text: "Bill"))
  expect tab.texts(css(".tasks .title")) == ["Mail", "Bill"]
}

test "two tabs add to one list" {
  (first, second) = (open_tab("/"), open_tab("/"))
  first.type("New task", "Bill")
  add_task(second, "Mail", 15)
  first.click("Add task")
  expect second.texts(css(".tasks .title")) == ["Mail", "Bill"]
}
