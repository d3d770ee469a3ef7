import test_tabs { BrowserTab, open_tab, wait }
import ../steps {
  add_appointment, add_task, appointment_rows, choose_option, come_back_after, logged,
  open_last_minute, open_quiet_tab, open_started_day, plan_new_day, save_setting, task_rows,
}

with test_tabs

// How to open a form, and something to enter in it.
data Entry { buttons: List<Text>, field: Text, text: Text }

const dialogs = [
  Entry { buttons: ["Options for Mail", "Edit"], field: "Task", text: "Post" },
  Entry { buttons: ["Add appointment"], field: "What is it?", text: "Dentist" },
  Entry { buttons: ["Options for Review", "Edit"], field: "What is it?", text: "Demo" },
  Entry { buttons: ["So far", "Correct 9:00 AM"], field: "To", text: "09:02" },
]

const other_forms = [
  Entry { buttons: ["Rhythm"], field: "Minutes of focus", text: "25" },
  Entry { buttons: [], field: "New task", text: "Ring the" },
]

test "what she has entered in any form outlasts the end of the day, and its reopening" {
  set_time_limit(5m)
  entry = each(dialogs[..] + other_forms[..])
  tab = open_last_minute()
  for button in entry.buttons { tab.click(button) }
  tab.type(entry.field, entry.text)
  wait(1m)
  open_tab("/").click("Keep working")
  expect tab.value(entry.field) == entry.text
}

test "a dialog about one day closes if another tab begins the next" {
  set_time_limit(5m)
  entry = each(dialogs)
  tab = open_last_minute()
  for button in entry.buttons { tab.click(button) }
  expect tab.is_visible("Save")
  plan_new_day(open_tab("/"))
  expect not tab.is_visible("Save")
}

test "the focus goes back to the row whose dialog she has closed" {
  tab = open_started_day()
  options = each("Options for Mail", "Options for Review")
  tab.press_in(options, "enter")
  tab.press("enter")
  expect tab.is_visible("Save")
  tab.press("escape")
  expect tab.is_focused(options)
}

fn open_day_of_mail() -> BrowserTab {
  tab = open_quiet_tab()
  add_task(tab, "Mail", 60)
  tab.click("Start the day")
  tab
}

// It's 9:28, and she has typed a new title for the call that she's in, but not saved it.
fn open_renamed_call(ticks: [Str] = []) -> BrowserTab {
  var tab = open_day_of_mail()
  add_appointment(tab, "Call", "09:00", "09:30", ticks: ticks)
  come_back_after(edit tab, 28m)
  choose_option(tab, "Call", "Edit")
  tab.type("What is it?", "Client call")
  tab
}

test "a new title leaves alone the minutes that another tab has added, and the usual time" {
  set_time_limit(2m)
  tab = open_renamed_call(ticks: ["It happens every day"])
  other = open_tab("/")
  for _ in 0..2 { other.press("m") }
  tab.click("Save")
  expect appointment_rows(tab) == ["Client call 9:00 AM to 9:40 AM · daily"]
  plan_new_day(tab)
  expect appointment_rows(tab) == ["Client call 9:00 AM to 9:30 AM · daily"]
}

test "an appointment that another tab has removed stays removed, today and tomorrow" {
  set_time_limit(2m)
  tab = open_renamed_call()
  if each(false, true) { tab.click("It happens every day") }
  choose_option(open_tab("/"), "Call", "Remove")
  tab.click("Save")
  expect appointment_rows(tab).is_empty()
  plan_new_day(tab)
  expect appointment_rows(tab).is_empty()
}

test "a new title leaves alone the estimate that another tab has saved" {
  (tab, other) = (open_day_of_mail(), open_tab("/"))
  for it in [tab, other] { choose_option(it, "Mail", "Edit") }
  other.type("Estimated minutes", "20")
  other.click("Save")
  tab.type("Task", "Post")
  tab.click("Save")
  expect task_rows(tab) == ["Post Small task · 20m"]
}

test "Rhythm closes unsaved when another tab plans a new day, which has her usual end" {
  set_time_limit(2m)
  tab = open_day_of_mail()
  save_setting(tab, "The day ends at", "12:00")
  tab.click("Rhythm")
  plan_new_day(open_tab("/"))
  expect not tab.is_visible("Your rhythm") and tab.value("and finish by") == "17:30"
  tab.click("Rhythm")
  expect tab.is_visible("Your rhythm") and tab.value("The day ends at") == "17:30"
}

test "an end that she has left alone doesn't stop Rhythm from saving, even once it has passed" {
  set_time_limit(2m)
  tab = open_last_minute()
  tab.click("Rhythm")
  tab.type("Minutes of focus", "25")
  wait(1m)
  open_tab("/").click("Keep working")
  expect not tab.is_visible("That time has passed.")
  for button in ["Save", "Rhythm"] { tab.click(button) }
  expect tab.value("Minutes of focus") == "25" and tab.value("The day ends at") == "10:17"
}

test "a correction that changes nothing leaves alone one that another tab has saved" {
  set_time_limit(2m)
  var tab = open_day_of_mail()
  come_back_after(edit tab, 10m)
  other = open_tab("/")
  for button in ["So far", "Correct 9:00 AM"] {
    for it in [tab, other] { it.click(button) }
  }

  other.type("It was really", "Break")
  for it in [other, tab] { it.click("Save") }
  expect logged(tab) == ["9:00 AM Break 10m"]
}
