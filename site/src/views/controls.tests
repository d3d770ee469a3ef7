import test_tabs { BrowserTab, css, open_tab }
import ../steps {
  add_appointment, add_task, appointment_rows, choose_option, come_back_after, coming_up, logged,
  open_quiet_tab, open_started_day, plan_new_day, timer,
}

with test_tabs

test "keys press the timer's buttons, unless she's typing" {
  tab = open_started_day()
  tab.press("i")
  tab.press("s")
  expect timer(tab) == "Essay | until 9:05 AM | 0m"
  tab.type("New task", "dia")
  expect tab.texts(css(".eyebrow")) == ["Warm-up"] and tab.is_visible("0 of 2 done")
}

test "holding D down finishes just one task" {
  tab = open_started_day()
  tab.key_down("d")
  tab.key_repeat("d")
  tab.key_up("d")
  expect tab.is_visible("1 of 2 done")
}

test "two tabs run one timer" {
  first = open_started_day()
  second = open_tab("/")
  first.click("Interrupted")
  second.click("I'm back")
  expect timer(first) == "Essay | until 9:05 AM | 0m"
}

// It's 9:50, and she has put off her break with 8 minutes of the report left.
fn open_put_off_break() -> BrowserTab {
  var tab = open_quiet_tab()
  add_task(tab, "Report", 58, needs_concentration: true)
  add_task(tab, "Design", 60, needs_concentration: true)
  tab.click("Start the day")
  come_back_after(edit tab, 50m)
  tab.click("Work instead")
  tab
}

test "a break that's put off is planned for when its task should be finished" {
  tab = open_put_off_break()
  expect coming_up(tab)[..5] == [
    "9:50 AM Report 8m",
    "9:58 AM Break 12m",
    "10:10 AM Design 50m",
    "11:00 AM Break 10m",
    "11:10 AM Design 10m",
  ]
  expect tab.attribute(css(".planned .block:nth-child(2)"), "data-tip")
    == "Break, 9:58 AM to 10:10 AM"
}

test "a break that's put off comes when its task is done, and can be put off afresh" {
  var tab = open_put_off_break()
  come_back_after(edit tab, 5m)
  tab.click("Done")
  expect timer(tab) == "Take a break | until 10:06 AM | 11m"
  expect tab.texts(css(".next")) == ["Design at 10:06 AM"]
  expect coming_up(tab)[1] == "10:06 AM Design 50m"
  tab.click("Work instead")
  expect coming_up(tab)[..3] == ["9:55 AM Design 10m", "10:05 AM Break 13m", "10:18 AM Design 50m"]
}

test "a break is put off for the whole ten minutes if its task outlasts the estimate" {
  var tab = open_put_off_break()
  come_back_after(edit tab, 10m)
  tab.click("So far")
  expect logged(tab) == ["9:00 AM Report 1h"]
  expect timer(tab) == "Take a break | until 10:12 AM | 12m"
}

test "picking another task while a break is put off leaves the ten minutes running" {
  var tab = open_put_off_break()
  come_back_after(edit tab, 4m)
  tab.press_in("Work on Design now", "enter")
  expect coming_up(tab)[..2] == ["9:54 AM Design 6m", "10:00 AM Break 12m"]
}

test "a break that was put off until an appointment comes after it" {
  var tab = open_quiet_tab()
  add_task(tab, "Mail", 100)
  add_appointment(tab, "Call", "09:52", "09:57")
  tab.click("Start the day")
  come_back_after(edit tab, 50m)
  tab.click("Work instead")
  expect coming_up(tab)[..4]
    == ["9:50 AM Mail 2m", "9:52 AM Call 5m", "9:57 AM Break 11m", "10:08 AM Mail 48m"]
  come_back_after(edit tab, 7m)
  expect timer(tab) == "Take a break | until 10:08 AM | 11m"
}

test "an appointment that a stray key ends in its first minute can be brought back" {
  tab = open_started_day()
  add_appointment(tab, "Call", "09:00", "09:30")
  tab.press("o")
  expect timer(tab) == "Essay | until 9:50 AM | 0m"
  tab.click("Undo")
  expect timer(tab) == "Call | until 9:30 AM | 0m"
}

// It's 11:59, and she has just added five minutes to a meeting that lunch follows.
fn open_overrun() -> BrowserTab {
  var tab = open_quiet_tab()
  add_task(tab, "Mail", 200)
  add_appointment(tab, "Meeting", "09:50", "12:00")
  add_appointment(tab, "Lunch", "12:00", "12:30", ticks: [
    "It counts as rest, as lunch does",
    "It happens every day",
  ])
  tab.click("Start the day")
  come_back_after(edit tab, 2h + 59m)
  tab.click("5 more minutes")
  tab
}

test "a meeting that runs into lunch gets its added minutes, which aren't rest" {
  set_time_limit(2m)
  var tab = open_overrun()
  expect coming_up(tab)[..2] == ["11:59 AM Meeting 6m", "12:05 PM Lunch 25m"]
  come_back_after(edit tab, 8m)
  tab.click("So far")
  expect logged(tab) == ["9:00 AM Mail 50m", "9:50 AM Meeting 2h 15m", "12:05 PM Lunch 2m"]
  expect timer(tab) == "Lunch | until 12:30 PM | 8m"
}

test "lunch takes over when she says that the meeting is over, and keeps its usual time" {
  set_time_limit(2m)
  var tab = open_overrun()
  come_back_after(edit tab, 5m)
  tab.click("5 more minutes")
  come_back_after(edit tab, 4m)
  tab.click("It's over")
  expect coming_up(tab)[0] == "12:08 PM Lunch 22m"
  expect timer(tab) == "Lunch | until 12:30 PM | 10m"
  tab.click("Undo")
  expect timer(tab) == "Meeting | until 12:10 PM | 10m"
  plan_new_day(tab)
  expect appointment_rows(tab) == ["Lunch 12:00 PM to 12:30 PM · counts as rest · daily"]
}

test "editing the meeting's times makes it an ordinary overlap, and renaming it doesn't" {
  set_time_limit(2m)
  tab = open_overrun()
  choose_option(tab, "Meeting", "Edit")
  tab.type("What is it?", "Board")
  tab.click("Save")
  expect coming_up(tab)[..2] == ["11:59 AM Board 6m", "12:05 PM Lunch 25m"]
  choose_option(tab, "Board", "Edit")
  tab.type("To", "12:06")
  tab.click("Save")
  expect coming_up(tab)[..2] == ["11:59 AM Board 1m", "12:00 PM Lunch 30m"]
}

// It's 9:28, and she has been booked for Client and for Team since 9:00.
fn open_double_booking(team_end: Str) -> BrowserTab {
  var tab = open_quiet_tab()
  add_task(tab, "Mail", 60)
  add_appointment(tab, "Client", "09:00", "09:30")
  add_appointment(tab, "Team", "09:00", team_end)
  tab.click("Start the day")
  come_back_after(edit tab, 28m)
  tab
}

test "when she's double-booked, each press extends the meeting that she's in" {
  set_time_limit(2m)
  var tab = open_double_booking("09:30")
  for end in ["9:35", "9:40"] {
    tab.click("5 more minutes")
    expect timer(tab) == "Client | until {end} AM | 0m"
  }

  expect appointment_rows(tab) == ["Client 9:00 AM to 9:40 AM", "Team 9:00 AM to 9:30 AM"]
  come_back_after(edit tab, 12m)
  tab.click("So far")
  expect logged(tab) == ["9:00 AM Client 40m"]
}

test "the other meeting takes over when she says that hers is over" {
  set_time_limit(2m)
  var tab = open_double_booking("09:33")
  tab.click("5 more minutes")
  come_back_after(edit tab, 3m)
  for button in ["It's over", "So far"] { tab.click(button) }
  expect timer(tab) == "Team | until 9:33 AM | 0m" and logged(tab) == ["9:00 AM Client 31m"]
}

test "a call that began with lunch keeps its added minutes, and lunch has any that are left" {
  set_time_limit(2m)
  (presses, delay, owed, expected) = each(
    (4, 22m, "10m", "9:00 AM Mail 50m, 9:50 AM Call 50m"),
    (1, 17m, "0m", "9:00 AM Mail 50m, 9:50 AM Call 35m, 10:25 AM Lunch 10m"),
  )
  var tab = open_quiet_tab()
  add_task(tab, "Mail", 200)
  add_appointment(tab, "Call", "09:50", "10:20")
  add_appointment(tab, "Lunch", "09:50", "10:35", ticks: ["It counts as rest, as lunch does"])
  tab.click("Start the day")
  come_back_after(edit tab, 78m)
  for _ in 0..presses {
    tab.click("5 more minutes")
    expect tab.texts(css(".timer h2")) == ["Call"]
  }

  come_back_after(edit tab, delay)
  tab.click("So far")
  expect logged(tab).join(", ") == expected and tab.texts(css(".owed")) == [owed]
}
