import test_tabs { open_tab, wait }
import ../steps { open_last_minute, open_started_day, plan_new_day }

with test_tabs

// How to open a form, and something to enter in it.
data Entry { buttons: List<Text>, field: Text, text: Text }

const dialogs = [
  Entry { buttons: ["Options for Mail", "Edit"], field: "Task", text: "Post" },
  Entry { buttons: ["Add appointment"], field: "What is it?", text: "Dentist" },
  Entry { buttons: ["Options for Review", "Edit"], field: "What is it?", text: "Demo" },
  Entry { buttons: ["So far", "Correct 9:00 AM"], field: "To", text: "09:02" },
]

const other_forms = [
  Entry { buttons: ["Rhythm"], field: "Minutes of focus", text: "25" },
  Entry { buttons: [], field: "New task", text: "Ring the" },
]

test "what she has entered in any form outlasts the end of the day, and its reopening" {
  set_time_limit(5m)
  entry = each(dialogs[..] + other_forms[..])
  tab = open_last_minute()
  for button in entry.buttons { tab.click(button) }
  tab.type(entry.field, entry.text)
  wait(1m)
  open_tab("/").click("Keep working")
  expect tab.value(entry.field) == entry.text
}

test "a dialog about one day closes if another tab begins the next" {
  set_time_limit(5m)
  entry = each(dialogs)
  tab = open_last_minute()
  for button in entry.buttons { tab.click(button) }
  expect tab.is_visible("Save")
  plan_new_day(open_tab("/"))
  expect not tab.is_visible("Save")
}

test "the focus goes back to the row whose dialog she has closed" {
  tab = open_started_day()
  options = each("Options for Mail", "Options for Review")
  tab.press_in(options, "enter")
  tab.press("enter")
  expect tab.is_visible("Save")
  tab.press("escape")
  expect tab.is_focused(options)
}
