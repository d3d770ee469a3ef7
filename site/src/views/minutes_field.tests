import test_tabs { BrowserTab, css, open_tab }
import ../steps { task_rows }

with test_tabs

// This leaves out the hint that's always beside Start the day while her list is empty.
fn messages(tab: BrowserTab) -> List<Text> {
  tab.texts(css("[role=alert], [role=status]")).filter(it => it is not "" | "Add a task first.")
}

test "Rhythm refuses a Get ready of 16, keeps it, and gives the range" {
  tab = open_tab("/")
  tab.click("Rhythm")
  tab.type("Get ready", "16")
  tab.click("Save")
  expect tab.value("Get ready") == "16" and messages(tab) == ["Enter from 0 to 15 minutes."]
}

test "a new task with a bad estimate stays as she typed it, and is added once that's mended" {
  estimate = each("0", "2000", "1h")
  tab = open_tab("/")
  tab.type("New task", "Mail")
  tab.type("Estimate in minutes", estimate)
  tab.click("Add task")
  expect task_rows(tab).is_empty() and messages(tab) == ["Enter from 1 to 1440 minutes."]
  expect tab.value("New task") == "Mail" and tab.value("Estimate in minutes") == estimate

  tab.type("Estimate in minutes", "60")
  tab.click("Add task")
  expect task_rows(tab) == ["Mail Small task · 1h"] and messages(tab).is_empty()
}
