import test_tabs { open_tab }
import ../steps {
  add_appointment, add_task, appointment_rows, choose_option, open_quiet_tab, open_started_day,
  plan_new_day,
}

with test_tabs

test "appointments are listed by time, with those after midnight last" {
  tab = open_tab("/")
  add_appointment(tab, "Release", "00:30", "04:00")
  add_appointment(tab, "Lunch", "12:00", "13:00", ticks: ["It counts as rest, as lunch does"])
  add_appointment(tab, "Stand-up", "09:30", "09:45", ticks: ["It happens every day"])
  expect appointment_rows(tab) == [
    "Stand-up 9:30 AM to 9:45 AM · daily",
    "Lunch 12:00 PM to 1:00 PM · counts as rest",
    "Release 12:30 AM to 4:00 AM",
  ]
}

test "an appointment has to end after it starts" {
  tab = open_tab("/")
  add_appointment(tab, "Call", "11:00", each("11:00", "10:00"))
  expect tab.is_visible("It has to end after it starts.")
  tab.type("To", "11:30")
  tab.click("Save")
  expect appointment_rows(tab) == ["Call 11:00 AM to 11:30 AM"]
}

test "an appointment can be moved, removed and put back" {
  tab = open_tab("/")
  add_appointment(tab, "Call", "11:00", "11:30")
  add_appointment(tab, "Demo", "12:00", "12:30")
  choose_option(tab, "Demo", "Edit")
  tab.type("From", "10:00")
  tab.click("Save")
  choose_option(tab, "Demo", "Remove")
  expect appointment_rows(tab) == ["Call 11:00 AM to 11:30 AM"]
  tab.click("Undo")
  expect appointment_rows(tab) == ["Demo 10:00 AM to 12:30 PM", "Call 11:00 AM to 11:30 AM"]
}

test "renaming an appointment keeps the rest of it" {
  tab = open_tab("/")
  add_appointment(tab, "Lunch", "12:00", "13:00", ticks: [
    "It counts as rest, as lunch does",
    "It happens every day",
  ])
  choose_option(tab, "Lunch", "Edit")
  tab.type("What is it?", "Walk")
  tab.click("Save")
  expect appointment_rows(tab) == ["Walk 12:00 PM to 1:00 PM · counts as rest · daily"]
}

test "renaming a daily appointment that ran long leaves tomorrow's at its usual time" {
  set_time_limit(2m)
  tab = open_started_day()
  add_appointment(tab, "Stand-up", "09:00", "09:15", ticks: ["It happens every day"])
  tab.click("5 more minutes")
  choose_option(tab, "Stand-up", "Edit")
  tab.type("What is it?", "Huddle")
  tab.click("Save")
  expect appointment_rows(tab)[0] == "Huddle 9:00 AM to 9:20 AM · daily"
  plan_new_day(tab)
  expect appointment_rows(tab) == ["Huddle 9:00 AM to 9:15 AM · daily"]
}

test "a daily appointment comes back if it was over at once, and not if she removed it" {
  set_time_limit(2m)
  tab = open_quiet_tab()
  add_task(tab, "Mail", 60)
  add_appointment(tab, "Stand-up", "09:00", "09:15", ticks: ["It happens every day"])
  add_appointment(tab, "Lunch", "12:00", "12:30", ticks: ["It happens every day"])
  for button in ["Start the day", "It's over"] { tab.click(button) }
  choose_option(tab, "Lunch", "Remove")
  expect appointment_rows(tab).is_empty()
  plan_new_day(tab)
  expect appointment_rows(tab) == ["Stand-up 9:00 AM to 9:15 AM · daily"]
}
