// Turning the device's clock into minutes, which no claim covers.
import test_tabs { css, open_blank_tab, open_tab, wait }
import ./steps { add_task, come_back_after, logged, open_quiet_tab, open_started_day, timer }

with test_tabs

test "a minute belongs to whatever she was doing as it ended" {
  tab = open_started_day()
  wait(110s)
  tab.click("Interrupted")
  wait(20s)
  tab.click("Step away")
  wait(60s)
  tab.click("So far")
  expect logged(tab) == ["9:00 AM Essay 1m", "9:01 AM Interruption 1m", "9:02 AM Break 1m"]
}

test "a change of time zone neither adds minutes nor loses any" {
  set_time_limit(2m)
  open_started_day().close()
  wait(2m)
  tab = open_blank_tab()
  tab.set_time_zone(each("Asia/Tokyo", "America/Sao_Paulo"))
  tab.visit("/")
  wait(1m)
  tab.click("Step away")
  wait(1m)
  tab.click("Finish the day")
  expect tab.texts(css(".totals dd")) == ["3m", "1m", "0m", "0m"]
}

test "the log goes on past midnight, and stops at 4:00" {
  set_time_limit(2m)
  var tab = open_quiet_tab()
  come_back_after(edit tab, 14h + 40m)
  add_task(tab, "Mail", 100)
  tab.type("and finish by", "04:00")
  tab.press("enter")
  tab.click("Start the day")
  come_back_after(edit tab, 55m)
  tab.click("So far")
  expect logged(tab) == ["11:40 PM Mail 50m", "12:30 AM Break 5m"]
  come_back_after(edit tab, 5h)
  expect tab.texts(css(".totals dd")) == ["50m", "3h 30m", "0m", "0m"]
}

test "two open tabs log each minute once" {
  first = open_started_day()
  other = open_tab("/")
  wait(2m)
  first.click("Interrupted")
  other.click("Step away")
  wait(1m)
  for tab in [first, other] {
    tab.click("So far")
    expect logged(tab) == ["9:00 AM Essay 2m", "9:02 AM Break 1m"]
  }
}

test "a day that was saved with only its latest interruption still has that warm-up" {
  tab = open_started_day()
  for button in ["Interrupted", "I'm back"] { tab.click(button) }
  saved = tab.stored(:local, "day") else panic("nothing was saved")
  var earlier = saved
  for newer_field in [`"interrupted_earlier":[],`, `,"past_rhythms":[]`, `,"number":0`] {
    expect earlier.contains(newer_field)
    earlier = earlier.replace(newer_field, "")
  }

  tab.store(:local, "day", earlier)
  tab.reload()
  expect timer(tab) == "Essay | until 9:05 AM | 0m"
}

// What an earlier page saved when she started focusing. She had worked on the report until 9:50,
// and then had an appointment and a break. The next is from 10:45, and minute 300 is 9:00.
fn older_save(appointment: Int, is_restful: Bool, rest: Int, minimum_gap: Int) -> Text {
  minutes = List.filled(50, `{"focus":0}`)
    + List.filled(appointment, `{"appointment":0}`)
    + List.filled(rest, `"rest"`)

  """
    \{"dawn":"2027-03-01T04:00:00Z","number":0,"day":\{
      "agenda":\{
        "tasks":[
          \{"id":0,"title":"Report","estimate":200,"needs_concentration":true,"rank":0},
          \{"id":1,"title":"Mail","estimate":30,"rank":1}],
        "appointments":[
          \{"id":0,"title":"Out","span":\{"start":350,"end":{350 + appointment}},"is_restful":{is_restful}},
          \{"id":1,"title":"Call","span":\{"start":405,"end":420}}],
        "rhythm":\{"focus":50,"rest":10,"minimum_gap":{minimum_gap},"warm_up":5},"ends_at":810},
      "log":\{"start":300,"minutes":[{minutes.join(",")}]},
      "mode":"working","usual_end":810,"interrupted_earlier":[],"no_break_before":0}}
    """
}

test "an older day keeps the minutes since her last press, and then follows today's gaps" {
  set_time_limit(2m)
  var tab = open_quiet_tab()
  come_back_after(edit tab, 90m)
  tab.store(:local, "day", older_save(10, false, 10, 45))
  tab.reload()
  expect timer(tab) == "Mail | until 10:45 AM | 4m"
  come_back_after(edit tab, 5m)
  tab.click("So far")
  expect logged(tab)[2..] == ["10:00 AM Break 10m", "10:10 AM Report 20m", "10:30 AM Mail 5m"]
}

test "an older day keeps the small task that a late start after lunch gave her" {
  set_time_limit(2m)
  var tab = open_quiet_tab()
  come_back_after(edit tab, 110m)
  tab.store(:local, "day", older_save(20, true, 2, 35))
  tab.reload()
  tab.click("So far")
  expect logged(tab)[2..] == ["10:10 AM Break 2m", "10:12 AM Mail 33m", "10:45 AM Call 5m"]
}
