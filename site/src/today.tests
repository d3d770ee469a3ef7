// Turning the device's clock into minutes, which no claim covers.
import test_tabs { css, open_blank_tab, open_tab, wait }
import ./steps { add_task, come_back_after, logged, open_quiet_tab, open_started_day, timer }

with test_tabs

test "a minute belongs to whatever she was doing as it ended" {
  tab = open_started_day()
  wait(110s)
  tab.click("Interrupted")
  wait(20s)
  tab.click("Step away")
  wait(60s)
  tab.click("So far")
  expect logged(tab) == ["9:00 AM Essay 1m", "9:01 AM Interruption 1m", "9:02 AM Break 1m"]
}

test "a change of time zone neither adds minutes nor loses any" {
  set_time_limit(2m)
  open_started_day().close()
  wait(2m)
  tab = open_blank_tab()
  tab.set_time_zone(each("Asia/Tokyo", "America/Sao_Paulo"))
  tab.visit("/")
  wait(1m)
  tab.click("Step away")
  wait(1m)
  tab.click("Finish the day")
  expect tab.texts(css(".totals dd")) == ["3m", "1m", "0m", "0m"]
}

test "the log goes on past midnight, and stops at 4:00" {
  set_time_limit(2m)
  var tab = open_quiet_tab()
  come_back_after(edit tab, 14h + 40m)
  add_task(tab, "Mail", 100)
  tab.type("and finish by", "04:00")
  tab.press("enter")
  tab.click("Start the day")
  come_back_after(edit tab, 55m)
  tab.click("So far")
  expect logged(tab) == ["11:40 PM Mail 50m", "12:30 AM Break 5m"]
  come_back_after(edit tab, 5h)
  expect tab.texts(css(".totals dd")) == ["50m", "3h 30m", "0m", "0m"]
}

test "two open tabs log each minute once" {
  first = open_started_day()
  other = open_tab("/")
  wait(2m)
  first.click("Interrupted")
  other.click("Step away")
  wait(1m)
  for tab in [first, other] {
    tab.click("So far")
    expect logged(tab) == ["9:00 AM Essay 2m", "9:02 AM Break 1m"]
  }
}

test "a day that was saved with only its latest interruption still has that warm-up" {
  tab = open_started_day()
  for button in ["Interrupted", "I'm back"] { tab.click(button) }
  saved = tab.stored(:local, "day") else panic("nothing was saved")
  var earlier = saved
  for newer_field in [`"interrupted_earlier":[],`, `,"number":0`] {
    expect earlier.contains(newer_field)
    earlier = earlier.replace(newer_field, "")
  }

  tab.store(:local, "day", earlier)
  tab.reload()
  expect timer(tab) == "Essay | until 9:05 AM | 0m"
}
