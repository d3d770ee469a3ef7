import test_tabs { BrowserTab, css, open_tab, role, wait }
import ../steps {
  add_appointment, add_task, appointment_rows, choose_option, come_back_after, coming_up, logged,
  open_quiet_tab, open_started_day, save_setting, task_rows, timer,
}

with test_tabs

test "the day can't start without a task, or after its finish" {
  tab = open_tab("/")
  expect tab.is_disabled("Start the day")
  add_task(tab, "Mail", 15)
  expect tab.is_enabled("Start the day")
  tab.type("and finish by", "08:00")
  tab.press("enter")
  expect tab.is_disabled("Start the day")
  expect tab.is_visible("That time has passed. Choose a later one to work now.")
}

test "the timer leads through a focus period and its break, and then waits for her" {
  set_time_limit(2m)
  tab = open_started_day()
  wait(20m)
  expect timer(tab) == "Essay | until 9:50 AM | 4m"
  expect tab.texts(role(:timer)) == ["30:00"] and tab.title() == "30:00 · Essay"
  expect tab.attribute(css("circle.left"), "stroke-dasharray") == "60 100"
  expect tab.texts(css(".next")) == ["Break at 9:50 AM"]
  wait(33m)
  expect timer(tab) == "Take a break | until 10:00 AM | 7m"
  wait(12m)
  expect timer(tab) == "Ready when you are | so far | 0m"
  expect tab.texts(role(:timer)) == ["15:00"]
  tab.click("Start focusing")
  expect timer(tab) == "Essay | until 10:25 AM | 0m"
  expect task_rows(tab)[0] == "Essay Concentration · 50m of 1h 10m"
}

test "an interruption adds a warm-up, and moves what follows" {
  tab = open_started_day()
  wait(20m)
  tab.click("Interrupted")
  wait(8m)
  expect timer(tab) == "Deal with it, then come back | so far | 4m"
  tab.click("I'm back")
  expect coming_up(tab)[..4]
    == ["9:28 AM Warm-up: Essay 5m", "9:33 AM Essay 25m", "9:58 AM Break 10m", "10:08 AM Essay 25m"]
}

test "stepping away pays off rest, so the next break comes later" {
  tab = open_started_day()
  wait(20m)
  tab.click("Step away")
  wait(3m)
  tab.click("Work instead")
  expect timer(tab) == "Essay | until 10:08 AM | 1m"
}

test "a task goes on past its estimate until she says that it's done" {
  tab = open_started_day()
  tab.press_in("Work on Mail now", "enter")
  wait(16m)
  expect timer(tab) == "Mail | until 9:25 AM | 4m"
  expect tab.has_text(css(".advice"), "Its estimate is used up")
  tab.click("Done")
  expect tab.is_checked("Mail is done") and timer(tab) == "Essay | until 9:50 AM | 4m"
}

test "a double click on Done finishes just one task" {
  tab = open_started_day()
  tab.double_click("Done")
  expect tab.is_visible("1 of 2 done")
}

test "a tab that was closed catches up, and an appointment can run long or end early" {
  open_started_day().close()
  wait(130m)
  tab = open_tab("/")
  expect task_rows(tab)[0] == "Essay Concentration · 50m of 1h 10m"
  expect not tab.is_visible("Work on Mail now")
  tab.click("5 more minutes")
  expect timer(tab) == "Review | until 12:05 PM | 0m"
  tab.click("It's over")
  expect appointment_rows(tab) == ["Review 11:00 AM to 11:10 AM"]
  expect tab.is_visible("Start focusing") and tab.is_visible("Work on Mail now")
}

test "with her list clear, the timer counts down the hours to her next appointment" {
  tab = open_started_day()
  for _ in 0..2 { tab.press("d") }
  wait(65s)
  expect timer(tab) == "Your list is clear | until 11:00 AM | 0m"
  expect tab.texts(role(:timer)) == ["1:58:55"]
}

fn open_day_with_call(get_ready: Str) -> BrowserTab {
  tab = open_quiet_tab()
  add_task(tab, "Mail", 60)
  add_appointment(tab, "Call", "09:30", "10:00")
  save_setting(tab, "Get ready", get_ready)
  tab.click("Start the day")
  tab
}

fn buttons(tab: BrowserTab) -> List<Text> { tab.texts(css(".controls button")) }

test "she gets ready for a call, which keeps its own time and its buttons" {
  set_time_limit(2m)
  var tab = open_day_with_call("5")
  expect coming_up(tab)[..5] == [
    "9:00 AM Mail 25m",
    "9:25 AM Get ready for Call 5m",
    "9:30 AM Call 30m",
    "10:00 AM Break 5m",
    "10:05 AM Mail 35m",
  ]
  expect timer(tab) == "Mail | until 9:25 AM | 0m"
  expect tab.texts(css(".next")) == ["Get ready at 9:25 AM for Call at 9:30 AM"]

  come_back_after(edit tab, 25m)
  for key in ["o", "m", "s", "i"] { tab.press(key) }
  expect timer(tab) == "Get ready for Call | until 9:30 AM | 5m"
  expect tab.title() == "5:00 · Get ready for Call"
  expect tab.texts(css(".next")) == ["Call at 9:30 AM"]
  expect buttons(tab).is_empty() and not tab.is_visible("Work on Mail now")

  come_back_after(edit tab, 5m)
  expect timer(tab) == "Call | until 10:00 AM | 5m"
  expect buttons(tab) == ["It's over", "5 more minutes"]
  expect tab.attribute(css("circle.left"), "stroke-dasharray") == "100 100"

  come_back_after(edit tab, 30m)
  tab.click("So far")
  expect logged(tab) == ["9:00 AM Mail 25m", "9:25 AM Call 35m"]
  expect timer(tab) == "Take a break | until 10:05 AM | 5m"
  expect appointment_rows(tab) == ["Call 9:30 AM to 10:00 AM"]
  tab.click("Finish the day")
  expect tab.texts(css(".totals dd")) == ["25m", "0m", "35m", "0m"]
}

test "if she saves Get ready just before a call, she gets ready for the minutes that are left" {
  set_time_limit(2m)
  var tab = open_day_with_call("0")
  come_back_after(edit tab, 27m)
  save_setting(tab, "Get ready", "5")
  expect timer(tab) == "Get ready for Call | until 9:30 AM | 6m"
  expect coming_up(tab)[..3]
    == ["9:27 AM Get ready for Call 3m", "9:30 AM Call 30m", "10:00 AM Break 6m"]
  tab.click("So far")
  expect logged(tab) == ["9:00 AM Mail 27m"]
}

test "Next gives both the time to get ready and the time of the call" {
  tab = open_quiet_tab()
  add_task(tab, "Report", 150)
  add_appointment(tab, "Call", "09:45", "10:00")
  save_setting(tab, "Get ready", "5")
  tab.click("Start the day")
  expect timer(tab) == "Report | until 9:40 AM | 0m"
  expect tab.texts(css(".next")) == ["Get ready at 9:40 AM for Call at 9:45 AM"]
  expect coming_up(tab)[1..3] == ["9:40 AM Get ready for Call 5m", "9:45 AM Call 15m"]
}

test "Next gives the call the time that she entered, whatever cuts getting ready short" {
  set_time_limit(2m)
  (cause, from) = each(("a meeting", "9:28"), ("lunch", "9:25"), ("the day's end", "9:25"))
  tab = open_day_with_call("5")
  match cause {
    "a meeting" => add_appointment(tab, "Review", "09:00", "09:28")
    "lunch" =>
      add_appointment(tab, "Lunch", "09:27", "09:29", ticks: ["It counts as rest, as lunch does"])
    else => save_setting(tab, "The day ends at", "09:27")
  }

  expect tab.texts(css(".next")) == ["Get ready at {from} AM for Call at 9:30 AM"]
}

test "marking an appointment as rest afterward makes rest of its getting ready too" {
  set_time_limit(2m)
  var tab = open_quiet_tab()
  add_task(tab, "Mail", 60)
  add_appointment(tab, "Walk", "09:30", "09:32")
  save_setting(tab, "Get ready", "3")
  tab.click("Start the day")
  come_back_after(edit tab, 32m)
  expect timer(tab) == "Take a break | until 9:38 AM | 6m"

  choose_option(tab, "Walk", "Edit")
  for control in ["It counts as rest, as lunch does", "Save", "So far"] { tab.click(control) }
  expect timer(tab) == "Take a break | until 9:33 AM | 1m"
  expect logged(tab) == ["9:00 AM Mail 27m", "9:27 AM Walk 5m"]
}

test "nothing fits if getting ready leaves under ten minutes, and the wait is logged as a break" {
  set_time_limit(2m)
  var tab = open_quiet_tab()
  add_task(tab, "Mail", 60)
  add_appointment(tab, "Call", "09:14", "10:00")
  save_setting(tab, "Get ready", "5")
  tab.click("Start the day")
  expect timer(tab) == "Nothing fits just now | until 9:09 AM | 0m"
  expect tab.is_visible("The time that's left in this gap is too short for any of your tasks.")

  come_back_after(edit tab, 10m)
  tab.click("Finish the day")
  expect tab.is_visible("That's the day. No task was both timed and finished.")
  expect logged(tab) == ["9:00 AM Break 9m", "9:09 AM Call 1m"]
}
