import json
import test_tabs { BrowserTab, css, open_blank_tab, wait }
import ../rules/agenda { Agenda }
import ../rules/day { Command, Day }
import ../rules/fixtures { small }
import ../rules/minutes { Minute, at }
import ../steps {
  come_back_after, coming_up, logged, open_quiet_tab, open_started_day, plan_new_day,
}

with test_tabs

fn notices(tab: BrowserTab) -> List<Text> { tab.texts(css(".clock-notice")) }

fn notice_at(time: Str) -> Text {
  "This day keeps its own clock, by which it's {time}. Your device's time differs, so enter times by the day's."
}

// A test can only set the zone of a tab that hasn't loaded the page yet.
fn move_to(edit tab: BrowserTab, zone: Str) {
  tab.close()
  tab = open_blank_tab()
  tab.set_time_zone(zone)
  tab.visit("/")
}

// It's 9:10, and her device has just moved on an hour.
fn open_moved_day() -> BrowserTab {
  var tab = open_started_day()
  come_back_after(edit tab, 10m)
  expect notices(tab).is_empty()
  move_to(edit tab, "Europe/Paris")
  tab
}

test "after a change of zone, the page and the form give the day's time until there's a new day" {
  set_time_limit(2m)
  tab = open_moved_day()
  expect notices(tab) == [notice_at("9:10 AM")]
  tab.click("Add appointment")
  expect tab.texts(css("dialog .clock-notice")) == [notice_at("9:10 AM")]
  for button in ["Cancel", "Give it a time"] { tab.click(button) }
  expect tab.texts(css(".adder .clock-notice")) == [notice_at("9:10 AM")]
  for button in ["Leave out the times", "So far"] { tab.click(button) }
  expect logged(tab) == ["9:00 AM Essay 10m"]
  plan_new_day(tab)
  expect notices(tab).is_empty()
  tab.click("Start the day")
  expect notices(tab).is_empty() and coming_up(tab)[0] == "10:10 AM Essay 50m"
}

test "the notice goes when the zone changes back" {
  set_time_limit(2m)
  var tab = open_moved_day()
  move_to(edit tab, "UTC")
  expect notices(tab).is_empty()
}

test "it never shows for the sample, whose time isn't the device's" {
  set_time_limit(2m)
  tab = open_moved_day()
  plan_new_day(tab)
  tab.click("Watch a sample day")
  wait(12s)
  expect tab.is_visible("Leave the sample") and notices(tab).is_empty()
}

// A test's clock can't go back, so at 9:00 this opens a day whose last press was at 9:02.
fn open_before_last_press(press: Command, ends_at: Minute) -> BrowserTab {
  var day = Day(Agenda())
  day.apply(:change(:add_task(small("Mail", 60))), at(9, 0))
  day.apply(:change(:set_end(ends_at)), at(9, 0))
  day.apply(:start, at(9, 0))
  day.apply(press, at(9, 2))

  tab = open_quiet_tab()
  tab.store(:local, "day", `{"dawn":"2027-03-01T04:00:00Z","day":` + json.encode(day) + "}")
  tab.reload()
  tab
}

test "it shows until a clock that's behind her last press has caught up" {
  set_time_limit(2m)
  tab = open_before_last_press(:step_away, at(17, 0))
  expect notices(tab) == [notice_at("9:02 AM")]
  wait(110s)
  expect notices(tab) == [notice_at("9:02 AM")]
  wait(10s)
  expect notices(tab).is_empty()
}

test "Keep working counts from the day's time while the clock is behind her last press" {
  set_time_limit(2m)
  tab = open_before_last_press(:finish, at(9, 2))
  expect notices(tab).is_empty()
  tab.click("Keep working")
  expect notices(tab) == [notice_at("9:02 AM")] and tab.is_visible("30m of focus before 9:32 AM")
}
