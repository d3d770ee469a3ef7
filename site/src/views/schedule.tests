import test_tabs { BrowserTab, css, open_blank_tab, open_tab, wait }
import ../steps {
  add_appointment, add_task, come_back_after, coming_up, open_planned_day, open_quiet_tab,
}

with test_tabs

// This is the example in README.md.
test "the small task fills the scrap, and concentration waits for the long gap" {
  tab = open_planned_day()
  expect coming_up(tab) == [
    "9:00 AM Mail 15m",
    "9:15 AM Break 3m",
    "9:18 AM Free 2m",
    "9:20 AM Stand-up 10m",
    "9:30 AM Essay 50m",
    "10:20 AM Break 10m",
    "10:30 AM Essay 20m",
    "10:50 AM Break 4m",
    "10:54 AM Free 6m",
    "11:00 AM Review 1h",
    "12:00 PM Free 5h 30m",
  ]
  expect tab.is_visible("1h 25m of focus before 5:30 PM")
}

test "until the day starts, its plan follows the clock" {
  tab = open_planned_day()
  wait(5m)
  expect coming_up(tab)[..3] == ["9:05 AM Mail 15m", "9:20 AM Stand-up 10m", "9:30 AM Break 3m"]
}

test "the plan is in her own time zone" {
  tab = open_blank_tab()
  tab.set_time_zone("Asia/Kolkata")
  tab.visit("/")
  expect coming_up(tab) == ["2:30 PM Free 3h"]
}

test "a task says how much of it doesn't fit" {
  tab = open_tab("/")
  add_appointment(tab, "Workshop", "09:30", "17:30")
  add_task(tab, "Essay", 20, needs_concentration: true)
  add_task(tab, "Mail", 45)
  add_task(tab, "Bills", 40)
  expect tab.texts(css(".tasks .warning"))
    == ["No long enough gap is left for it", "15m of it won't fit today", "No room is left for it"]
}

// She'll be owed ten minutes when the first call ends, at 10:00.
fn open_day_of_calls(second: Str) -> BrowserTab {
  tab = open_quiet_tab()
  add_task(tab, "Report", 200, needs_concentration: true)
  add_task(tab, "Mail", 30)
  add_appointment(tab, "Call", "09:50", "10:00")
  add_appointment(tab, "Call", second, "11:00")
  tab.click("Start the day")
  tab
}

test "a gap that's too short without its opening break gets no concentration" {
  set_time_limit(2m)
  var tab = open_day_of_calls("10:45")
  expect coming_up(tab)[2..5] == ["10:00 AM Break 10m", "10:10 AM Mail 30m", "10:40 AM Break 5m"]
  come_back_after(edit tab, 70m)
  expect tab.is_visible("Work on Mail now") and not tab.is_visible("Work on Report now")
}

test "one that's just long enough keeps its concentration if she starts a little late" {
  set_time_limit(2m)
  var tab = open_day_of_calls("10:55")
  expect coming_up(tab)[2..4] == ["10:00 AM Break 10m", "10:10 AM Report 45m"]
  come_back_after(edit tab, 73m)
  expect tab.is_visible("Work on Report now")
  tab.click("Start focusing")
  expect coming_up(tab)[0] == "10:13 AM Report 42m"
}
