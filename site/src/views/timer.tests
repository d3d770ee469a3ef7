import test_tabs { css, open_tab, role, wait }
import ../steps { add_task, appointment_rows, coming_up, open_started_day, task_rows, timer }

with test_tabs

test "the day can't start without a task, or after its finish" {
  tab = open_tab("/")
  expect tab.is_disabled("Start the day")
  add_task(tab, "Mail", 15)
  expect tab.is_enabled("Start the day")
  tab.type("and finish by", "08:00")
  tab.press("enter")
  expect tab.is_disabled("Start the day")
  expect tab.is_visible("That time has passed. Choose a later one to work now.")
}

test "the timer leads through a focus period and its break, and then waits for her" {
  set_time_limit(2m)
  tab = open_started_day()
  wait(20m)
  expect timer(tab) == "Essay | until 9:50 AM | 4m"
  expect tab.texts(role(:timer)) == ["30:00"] and tab.title() == "30:00 · Essay"
  expect tab.attribute(css("circle.left"), "stroke-dasharray") == "60 100"
  expect tab.texts(css(".next")) == ["Break at 9:50 AM"]
  wait(33m)
  expect timer(tab) == "Take a break | until 10:00 AM | 7m"
  wait(12m)
  expect timer(tab) == "Ready when you are | so far | 0m"
  expect tab.texts(role(:timer)) == ["15:00"]
  tab.click("Start focusing")
  expect timer(tab) == "Essay | until 10:25 AM | 0m"
  expect task_rows(tab)[0] == "Essay Concentration · 50m of 1h 10m"
}

test "an interruption adds a warm-up, and moves what follows" {
  tab = open_started_day()
  wait(20m)
  tab.click("Interrupted")
  wait(8m)
  expect timer(tab) == "Deal with it, then come back | so far | 4m"
  tab.click("I'm back")
  expect coming_up(tab)[..4]
    == ["9:28 AM Warm-up: Essay 5m", "9:33 AM Essay 25m", "9:58 AM Break 10m", "10:08 AM Essay 25m"]
}

test "stepping away pays off rest, so the next break comes later" {
  tab = open_started_day()
  wait(20m)
  tab.click("Step away")
  wait(3m)
  tab.click("Work instead")
  expect timer(tab) == "Essay | until 10:08 AM | 1m"
}

test "a task goes on past its estimate until she says that it's done" {
  tab = open_started_day()
  tab.press_in("Work on Mail now", "enter")
  wait(16m)
  expect timer(tab) == "Mail | until 9:25 AM | 4m"
  expect tab.has_text(css(".advice"), "Its estimate is used up")
  tab.click("Done")
  expect tab.is_checked("Mail is done") and timer(tab) == "Essay | until 9:50 AM | 4m"
}

test "a double click on Done finishes just one task" {
  tab = open_started_day()
  tab.double_click("Done")
  expect tab.is_visible("1 of 2 done")
}

test "a tab that was closed catches up, and an appointment can run long or end early" {
  open_started_day().close()
  wait(130m)
  tab = open_tab("/")
  expect task_rows(tab)[0] == "Essay Concentration · 50m of 1h 10m"
  expect not tab.is_visible("Work on Mail now")
  tab.click("5 more minutes")
  expect timer(tab) == "Review | until 12:05 PM | 0m"
  tab.click("It's over")
  expect appointment_rows(tab) == ["Review 11:00 AM to 11:10 AM"]
  expect tab.is_visible("Start focusing") and tab.is_visible("Work on Mail now")
}

test "with her list clear, the timer counts down the hours to her next appointment" {
  tab = open_started_day()
  for _ in 0..2 { tab.press("d") }
  wait(65s)
  expect timer(tab) == "Your list is clear | until 11:00 AM | 0m"
  expect tab.texts(role(:timer)) == ["1:58:55"]
}
