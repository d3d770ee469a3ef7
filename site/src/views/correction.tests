import test_tabs { BrowserTab, css, wait }
import ../steps {
  come_back_after, coming_up, logged, open_day_of_mail, open_last_minute, open_started_day,
  task_rows, timer,
}

with test_tabs

test "a break that she worked through goes to the task, and is owed again" {
  set_time_limit(2m)
  tab = open_started_day()
  wait(60m)
  tab.click("So far")
  expect logged(tab) == ["9:00 AM Essay 50m", "9:50 AM Break 10m"]
  tab.click("Correct 9:50 AM")
  tab.type("It was really", "Essay")
  tab.click("Save")
  expect logged(tab) == ["9:00 AM Essay 1h"]
  expect timer(tab) == "Take a break | until 10:12 AM | 12m"
}

test "an interruption that she reports afterward still gets its warm-up" {
  tab = open_started_day()
  wait(20m)
  tab.click("So far")
  tab.click("Correct 9:00 AM")
  tab.type("From", "09:12")
  tab.type("It was really", "Interruption")
  tab.click("Save")
  expect logged(tab) == ["9:00 AM Essay 12m", "9:12 AM Interruption 8m"]
  expect tab.has_text(css("[role=tabpanel]"), "All 20m accounted for.")
  expect task_rows(tab)[0] == "Essay Concentration · 12m of 1h 10m"
  tab.click("Coming up")
  expect coming_up(tab)[0] == "9:20 AM Warm-up: Essay 5m"
}

test "minutes that haven't passed can't be corrected" {
  tab = open_started_day()
  wait(5m)
  tab.click("So far")
  tab.click("Correct 9:00 AM")
  tab.type("To", "09:06")
  expect tab.is_disabled("Save") and tab.is_visible("The log runs from 9:00 AM to 9:05 AM.")
}

test "a correction that she's making as the day ends can still be saved" {
  set_time_limit(2m)
  tab = open_last_minute()
  tab.click("So far")
  tab.click("Correct 9:00 AM")
  tab.type("It was really", "Mail")
  wait(1m)
  tab.click("Save")
  expect logged(tab) == ["9:00 AM Mail 1m", "9:01 AM Break 1m"]
}

test "of three interruptions of a few seconds, a correction takes back just the one that it covers" {
  set_time_limit(3m)
  var tab = open_day_of_mail(100)
  for _ in 0..3 {
    come_back_after(edit tab, 10m)
    for button in ["Interrupted", "I'm back"] { tab.click(button) }
  }

  come_back_after(edit tab, 2m)
  warming_up: List<Text> = ["9:32 AM Warm-up: Mail 3m", "9:35 AM Mail 15m"]
  expect coming_up(tab)[..2] == warming_up
  give_to_mail(tab, "9:20 AM")
  expect coming_up(tab)[..2] == warming_up
  give_to_mail(tab, "9:30 AM")
  expect coming_up(tab)[0] == "9:32 AM Mail 18m"
  tab.click("So far")
  expect logged(tab) == ["9:00 AM Mail 10m", "9:10 AM Warm-up: Mail 5m", "9:15 AM Mail 17m"]
}

// Corrects the log's row that begins at this time, and reloads.
fn give_to_mail(tab: BrowserTab, row: Str) {
  for button in ["So far", "Correct {row}"] { tab.click(button) }
  tab.type("It was really", "Mail")
  tab.click("Save")
  tab.reload()
}
