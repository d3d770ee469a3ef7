import test_tabs { BrowserTab, css, open_tab, wait }
import ./rules/fixtures { call, due_by, getting_ready, small, started_day }
import ./steps { add_appointment, add_task, save_setting, timer }

with test_tabs

fn open_notifying_tab() -> BrowserTab {
  tab = open_tab("/")
  tab.set_allowed(:notifications, true)
  tab.click("Alerts")
  tab.click("Show a notification")
  tab.press("escape")
  tab
}

test "she's told when the clock changes something, but not when she does" {
  set_time_limit(2m)
  tab = open_notifying_tab()
  add_task(tab, "Mail", 1)
  add_appointment(tab, "Call", "09:02", "09:30")
  tab.click("Start the day")
  wait(3m)
  tab.click("It's over")
  expect tab.browser_messages() == [
    "Mail: Its estimate is used up, so it gets 10 minutes at a time until you press Done.",
    "Call: The timer will wait for you afterward.",
  ]
}

test "she's told when it's time to get ready, and again when the appointment begins" {
  set_time_limit(2m)
  tab = open_notifying_tab()
  add_task(tab, "Mail", 30)
  add_appointment(tab, "Call", "09:03", "09:30")
  save_setting(tab, "Get ready", "2")
  tab.click("Start the day")
  wait(4m)
  expect tab.browser_messages() == [
    "Get ready for Call: Put your work down, and open your notes.",
    "Call: The timer will wait for you afterward.",
  ]
}

// Waits until this many minutes past 9:00, and returns each alert with the time that it came.
fn alerts_until(last: Int, tab: BrowserTab) -> List<Text> {
  var alerts = List<Text>()
  for minute in 1..=last {
    wait(1m)
    for it in tab.browser_messages()[alerts.size..] { alerts.push("9:{minute.zero_pad(2)} {it}") }
  }

  alerts
}

test "she's told to get ready for an appointment just after her day ends, but not that it begins" {
  set_time_limit(4m)
  tab = open_notifying_tab()
  add_task(tab, "Mail", 30)
  add_appointment(tab, "Call", "09:04", "09:30")
  save_setting(tab, "Get ready", "3")
  save_setting(tab, "The day ends at", "09:03")
  tab.click("Start the day")
  expect alerts_until(5, tab) == [
    "9:01 Get ready for Call: Put your work down, and open your notes.",
    "9:03 That's the day: See how your estimates did.",
  ]
  expect tab.texts(css(".totals div"))
    == ["Tasks 0m", "Breaks 1m", "Appointments 2m", "Interruptions 0m"]
}

test "she's told when one appointment runs into another with the same title" {
  set_time_limit(4m)
  tab = open_notifying_tab()
  add_task(tab, "Mail", 30)
  add_appointment(tab, "Interview", "09:02", "09:04")
  add_appointment(tab, "Interview", "09:04", "09:06")
  save_setting(tab, "Get ready", "1")
  tab.click("Start the day")
  expect alerts_until(7, tab) == [
    "9:01 Get ready for Interview: Put your work down, and open your notes.",
    "9:02 Interview: The timer will wait for you afterward.",
    "9:04 Interview: The timer will wait for you afterward.",
    "9:06 Ready when you are: You're rested. This counts as a break until you start.",
  ]
}

test "she isn't told when she moves on to another task or appointment with the same title" {
  set_time_limit(2m)
  tab = open_notifying_tab()
  for _ in 0..2 { add_task(tab, "Mail", 30) }
  for button in ["Start the day", "Done"] { tab.click(button) }
  wait(1m)
  for end in ["09:20", "09:30"] { add_appointment(tab, "Interview", "09:01", end) }
  tab.click("It's over")
  wait(1m)
  expect timer(tab) == "Interview | until 9:30 AM | 1m" and tab.browser_messages().is_empty()
}

test "she's told when a task's wait ends, but only if it fits" {
  set_time_limit(2m)
  tab = open_notifying_tab()
  add_task(tab, "Essay", 60, needs_concentration: true, not_before: "09:01")
  add_task(tab, "Mail", 15, not_before: "09:02")
  add_appointment(tab, "Call", "09:30", "10:00")
  tab.click("Start the day")
  wait(3m)
  expect tab.browser_messages()
    == ["Ready when you are: You're rested. This counts as a break until you start."]
}

test "if the browser refuses notifications, the page says so and leaves them off" {
  tab = open_tab("/")
  tab.click("Alerts")
  tab.click("Show a notification")
  expect tab.is_visible("This browser isn't allowing notifications.")
  expect tab.stored(:local, "alerts") is none
}

// These ranges are small so that generated appointments often touch or overlap.
type Slot = Int where 0 <= it <= 8
type Length = Int where 1 <= it <= 12
type Early = Int where 0 <= it <= 3

test "with one title for everything, there's news just when the timer's words or subject change" (
  estimates: [(Length, Slot?)],
  booked: [(Slot, Slot)],
  early: Early,
) {
  tasks = estimates.map(((estimate, due)) => match due {
    some(slot) => due_by(slot * 5 + 1, small("call", estimate))
    none => small("call", estimate)
  })

  appointments = booked.map(((start, length)) => call(start * 4, start * 4 + length + 1))
  var day = getting_ready(early, started_day(50, tasks, appointments))
  var last: (Notice, Text)? = none
  while Cue.of(day) is some(cue) {
    subject = match cue.activity {
      :focus(id) | :warm_up(id) => "task {id}"
      :appointment(id) | :get_ready(id) => "appointment {id}"
      :rest | :free | :interruption => "neither"
    }

    (now, shown) = (Notice.of(cue, day), "{subject}: {headline(cue, day)}. {advice(cue, day)}")
    if last is some((before, was_shown)) { expect (now != before) == (shown != was_shown) }
    last = (now, shown)
    if cue.phase == :ready { day.apply(:resume, day.now()) }
    day.advance(day.now() + 1)
  }
}
