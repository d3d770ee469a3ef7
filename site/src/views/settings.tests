import test_tabs { BrowserTab, css, wait }
import ../steps {
  add_appointment, add_task, come_back_after, coming_up, logged, open_day_of_mail, open_quiet_tab,
  open_started_day, plan_new_day, save_setting, start_afresh, timer,
}

with test_tabs

fn save_gap_and_end(tab: BrowserTab, gap: Str, end: Str) {
  tab.click("Rhythm")
  tab.type("Shortest gap for concentration", gap)
  tab.type("The day ends at", end)
  tab.click("Save")
}

test "a new rhythm reshapes the day that's running" {
  tab = open_started_day()
  tab.click("Rhythm")
  tab.type("Minutes of focus", "25")
  tab.type("Minutes of break", "4")
  tab.type("Warm-up after an interruption", "2")
  tab.type("The day ends at", "16:00")
  tab.click("Save")
  tab.click("Interrupted")
  expect coming_up(tab)[..3]
    == ["9:00 AM Warm-up: Essay 2m", "9:02 AM Essay 23m", "9:25 AM Break 4m"]
  expect coming_up(tab).last() == "12:00 PM Free 4h"
}

test "raising the minimum gap stops concentration that no longer has room" {
  tab = open_started_day()
  wait(5m)
  save_setting(tab, "Shortest gap for concentration", "121")
  expect timer(tab) == "Mail | until 9:20 AM | 1m"
  expect coming_up(tab).has("12:00 PM Essay 50m") and not tab.is_visible("Work on Essay now")
}

test "a break stays put off if its task has room with both the new minimum gap and the new end" {
  set_time_limit(2m)
  (gap, end) = each(("150", "12:00"), ("60", "10:20"))
  var tab = open_quiet_tab()
  add_task(tab, "Essay", 200, needs_concentration: true)
  save_gap_and_end(tab, "100", "11:00")
  tab.click("Start the day")
  come_back_after(edit tab, 50m)
  tab.click("Work instead")
  save_gap_and_end(tab, gap, end)
  expect timer(tab) == "Essay | until 10:00 AM | 10m"
}

test "a length that's out of range isn't saved, and nor is an end that has passed" {
  tab = open_started_day()
  tab.click("Rhythm")
  tab.type("Minutes of focus", "0")
  tab.click("Save")
  tab.type("The day ends at", "05:30")
  expect tab.is_disabled("Save") and tab.is_visible("That time has passed.")
  tab.click("Cancel")
  expect timer(tab) == "Essay | until 9:50 AM | 0m"
}

test "a shorter focus after six hours with every break taken leaves nothing owed" {
  set_time_limit(2m)
  var tab = open_day_of_mail(600)
  for _ in 0..6 {
    come_back_after(edit tab, 1h)
    tab.click("Start focusing")
  }

  save_setting(tab, "Minutes of focus", "25")
  expect timer(tab) == "Mail | until 3:25 PM | 0m"
  expect coming_up(tab)[..2] == ["3:00 PM Mail 25m", "3:25 PM Break 10m"]
}

test "a minute that's corrected after a new rhythm counts by the old one" {
  set_time_limit(2m)
  var tab = open_day_of_mail(600)
  come_back_after(edit tab, 20m)
  save_setting(tab, "Minutes of focus", "25")
  expect timer(tab) == "Mail | until 9:35 AM | 4m" and coming_up(tab)[1] == "9:35 AM Break 10m"
  tab.click("So far")
  tab.click("Correct 9:00 AM")
  tab.type("To", "09:10")
  tab.type("It was really", "Break")
  tab.click("Save")
  expect timer(tab) == "Mail | until 9:40 AM | 2m"
  tab.reload()
  expect timer(tab) == "Mail | until 9:40 AM | 2m" and coming_up(tab)[1] == "9:40 AM Break 10m"
}

test "a warm-up that's due keeps its length, and the next one has the new length" {
  tab = open_day_of_mail(600)
  tab.click("Interrupted")
  save_setting(tab, "Warm-up after an interruption", "2")
  expect tab.has_text(css(".advice"), "You'll get 5m to warm up")
  tab.click("I'm back")
  expect coming_up(tab)[0] == "9:00 AM Warm-up: Mail 5m"
  for button in ["Interrupted", "I'm back"] { tab.click(button) }
  expect coming_up(tab)[0] == "9:00 AM Warm-up: Mail 2m"
}

test "once the day has started, the dialog says that its end is for today alone, and it is" {
  set_time_limit(2m)
  hint = "This is for today alone. Tomorrow keeps your usual end."
  tab = open_quiet_tab()
  add_task(tab, "Mail", 30)
  tab.click("Rhythm")
  expect not tab.is_visible(hint)
  for button in ["Cancel", "Start the day", "Rhythm"] { tab.click(button) }
  expect tab.is_visible(hint)
  tab.type("The day ends at", "16:00")
  tab.click("Save")
  expect tab.is_visible("30m of focus before 4:00 PM")
  for button in ["Finish the day", "Rhythm"] { tab.click(button) }
  expect tab.is_visible(hint)
  tab.click("Cancel")
  start_afresh(tab)
  expect tab.value("and finish by") == "17:30"
}

fn saved_get_ready(tab: BrowserTab) -> Text {
  tab.click("Rhythm")
  value = tab.value("Get ready")
  tab.click("Cancel")
  value
}

test "Get ready survives another setting, a reload and a new day, and can go back to 0" {
  set_time_limit(2m)
  tab = open_day_of_mail(600)
  save_setting(tab, "Get ready", "15")
  save_setting(tab, "Minutes of break", "8")
  tab.reload()
  expect saved_get_ready(tab) == "15"
  plan_new_day(tab)
  expect saved_get_ready(tab) == "15"
  save_setting(tab, "Get ready", "0")
  expect saved_get_ready(tab) == "0"
}

test "a day that was saved before Get ready opens with 0, and with the same log" {
  set_time_limit(2m)
  var tab = open_day_of_mail(600)
  add_appointment(tab, "Call", "09:30", "10:00")
  saved = tab.stored(:local, "day") else panic("nothing was saved")
  expect saved.contains(`,"get_ready":0`)
  tab.store(:local, "day", saved.replace(`,"get_ready":0`, ""))
  come_back_after(edit tab, 1h)
  tab.click("So far")
  expect logged(tab) == ["9:00 AM Mail 30m", "9:30 AM Call 30m"] and saved_get_ready(tab) == "0"
}
