import test_tabs { BrowserTab, css, open_tab }
import ../steps {
  add_appointment, add_task, appointment_rows, choose_option, come_back_after, coming_up, logged,
  open_late_invoice, open_quiet_tab, open_started_day, plan_new_day, start_afresh, task_rows, timer,
}

with test_tabs

// The essay takes 35 minutes of its 70, and the mail 21 of its 15.
fn open_finished_day() -> BrowserTab {
  var tab = open_started_day()
  for (minutes, button) in [
    (20, "Interrupted"), (4, "I'm back"), (15, "Done"), (0, "Step away"), (9, "Start focusing"),
    (21, "Done"), (0, "Finish the day"),
  ] {
    come_back_after(edit tab, 1m * minutes)
    tab.click(button)
  }

  tab
}

test "the review compares each estimate with the time spent, and accounts for the whole day" {
  set_time_limit(2m)
  tab = open_finished_day()
  expect tab.texts(css(".headline"))
    == ["You finished 2 timed tasks in 56m, 34% less than you estimated."]
  expect tab.texts(css(".totals div"))
    == ["Tasks 56m", "Breaks 9m", "Appointments 0m", "Interruptions 4m"]
  expect tab.texts(css("tr:has(.entry)"))
    == ["Essay with 5m of warm-up 1h 10m 35m 35m under", "Mail 15m 21m 6m over"]
  expect not tab.overflows_horizontally(css("td:has(.bars)"))
  expect tab.attribute(css(".tone-deep > .estimated"), "style") == "width: 100%;"
  expect tab.attribute(css(".tone-deep > .spent"), "style") == "width: 50%;"
  expect tab.attribute(css(".tone-small > .spent"), "style") == "width: 30%;"
}

test "a day that was finished by mistake goes on, with the time since as a break" {
  set_time_limit(2m)
  var tab = open_started_day()
  come_back_after(edit tab, 10m)
  tab.click("Finish the day")
  come_back_after(edit tab, 3m)
  tab.click("Keep working")
  tab.click("So far")
  expect logged(tab) == ["9:00 AM Essay 10m", "9:10 AM Break 3m"]
}

// It's 10:15, and she has just reopened a day that ended at 10:00.
fn open_overtime(title: Str, needs_concentration: Bool = false) -> BrowserTab {
  var tab = open_quiet_tab()
  add_task(tab, title, 200, needs_concentration: needs_concentration)
  tab.type("and finish by", "10:00")
  tab.press("enter")
  tab.click("Start the day")
  come_back_after(edit tab, 75m)
  tab.click("Keep working")
  tab
}

test "overtime has room for concentration, and tomorrow keeps her usual end" {
  set_time_limit(2m)
  var tab = open_overtime("Essay", needs_concentration: true)
  expect coming_up(tab) == ["10:15 AM Essay 50m", "11:05 AM Break 10m", "11:15 AM Essay 15m"]
  expect tab.is_visible("1h 5m of focus before 11:30 AM")
  come_back_after(edit tab, 2m)
  tab.click("Start focusing")
  expect timer(tab) == "Essay | until 11:07 AM | 0m"
  plan_new_day(tab)
  expect tab.value("and finish by") == "10:00"
}

test "overtime is half an hour if she has only small tasks" {
  set_time_limit(2m)
  tab = open_overtime("Mail")
  expect coming_up(tab) == ["10:15 AM Mail 30m"]
  expect tab.is_visible("30m of focus before 10:45 AM")
}

test "overtime has room for concentration after a break of over half an hour" {
  set_time_limit(2m)
  var tab = open_quiet_tab()
  add_task(tab, "Report", 200, needs_concentration: true)
  tab.click("Rhythm")
  tab.type("Minutes of focus", "120")
  tab.type("Minutes of break", "40")
  tab.type("The day ends at", "11:00")
  for button in ["Save", "Start the day"] { tab.click(button) }
  come_back_after(edit tab, 2h)
  tab.click("Keep working")
  expect coming_up(tab) == ["11:00 AM Break 40m", "11:40 AM Report 45m"]
  expect tab.is_visible("45m of focus before 12:25 PM")
}

test "a forgotten day is reviewed the next morning, and what's left of it carries over" {
  set_time_limit(2m)
  var tab = open_started_day()
  add_appointment(tab, "Lunch", "13:00", "13:30", ticks: ["It happens every day"])
  come_back_after(edit tab, 24h)
  expect tab.is_visible("Monday, March 1, 2027") and not tab.is_visible("Keep working")
  expect tab.texts(css(".totals dd")) == ["50m", "6h 10m", "1h 30m", "0m"]
  tab.click("Mail is done")
  start_afresh(tab)
  expect tab.is_visible("Tuesday, March 2, 2027")
  expect task_rows(tab) == ["Essay Concentration · 20m"]
  expect appointment_rows(tab) == ["Lunch 1:00 PM to 1:30 PM · daily"]
}

test "a new day can follow one that ended by itself, with nothing pressed since" {
  set_time_limit(2m)
  var tab = open_started_day()
  come_back_after(edit tab, 24h)
  start_afresh(tab)
  expect tab.is_enabled("Start the day")
}

test "tasks that are unfinished or weren't timed don't flatter her estimates" {
  set_time_limit(2m)
  var tab = open_tab("/")
  for title in ["Mail", "Bill", "Note"] { add_task(tab, title, 10) }
  tab.click("Start the day")
  come_back_after(edit tab, 25m)
  tab.click("Done")
  tab.click("Finish the day")
  tab.click("Note is done")
  expect tab.texts(css(".headline"))
    == ["You finished 1 timed task in 25m, 150% more than you estimated."]
  expect tab.texts(css("tr:has(.entry)"))
    == ["Mail 10m 25m 15m over", "Bill 10m 0m unfinished", "Note 10m 0m not timed"]
  expect tab.attribute(css("tr:has(.warning) .estimated"), "style") == "width: 40%;"
}

test "a removed task that's ticked and unticked stays off the next day's list" {
  set_time_limit(2m)
  var tab = open_quiet_tab()
  add_task(tab, "Report", 30, needs_concentration: true)
  add_task(tab, "Mail", 30)
  tab.click("Start the day")
  come_back_after(edit tab, 10m)
  choose_option(tab, "Report", "Remove")
  come_back_after(edit tab, 39m)
  tab.click("Finish the day")
  tab.click("Report is done")
  tab.reload()
  expect tab.is_checked("Report is done")
  tab.click("Report is done")
  start_afresh(tab)
  expect task_rows(tab) == ["Mail Small task · 10m"]
}

test "unticking puts a task back as it was, whatever that was and whichever screen she's on" {
  set_time_limit(2m)
  var tab = open_started_day()
  come_back_after(edit tab, 1m)
  if each(none, some("Leave for tomorrow"), some("Remove")) is some(option) {
    choose_option(tab, "Essay", option)
  }

  before = task_rows(tab)
  for control in ["Finish the day", "Essay is done"] { tab.click(control) }
  tab.reload()
  for control in each(["Essay is done", "Keep working"], ["Keep working", "Essay is done"]) {
    tab.click(control)
  }

  expect task_rows(tab) == before
}

test "a ticked task that's removed and brought back by Undo is open once it's unticked" {
  set_time_limit(2m)
  tab = open_started_day()
  before = task_rows(tab)
  tab.click("Done")
  choose_option(tab, "Essay", "Remove")
  for control in ["Undo", "Essay is done"] { tab.click(control) }
  expect task_rows(tab) == before and tab.is_visible("0 of 2 done")
}

test "the review says how late a due task was, and follows a correction" {
  set_time_limit(2m)
  var tab = open_late_invoice()
  come_back_after(edit tab, 50m)
  tab.click("Start focusing")
  come_back_after(edit tab, 25m)
  for button in ["Done", "Finish the day"] { tab.click(button) }
  expect tab.texts(css(".due")) == ["due by 9:45 AM: 40m late"]
  tab.click("Correct 10:00 AM")
  tab.type("From", "10:15")
  tab.type("It was really", "Break")
  tab.click("Save")
  expect tab.texts(css(".due.warning")) == ["due by 9:45 AM: 30m late"]
}

test "it says that one was in time or is unfinished, and nothing of one that wasn't timed" {
  set_time_limit(2m)
  var tab = open_quiet_tab()
  add_task(tab, "Mail", 10, due_by: "09:10")
  add_task(tab, "Invoice", 20, not_before: "14:00", due_by: "01:00")
  tab.click("Start the day")
  come_back_after(edit tab, 10m)
  for button in ["Done", "Finish the day"] { tab.click(button) }
  expect tab.texts(css(".due")) == ["due by 9:10 AM: in time", "due by 1:00 AM: unfinished"]
  tab.click("Invoice is done")
  expect tab.texts(css(".due")) == ["due by 9:10 AM: in time", "due by 1:00 AM"]
}

// The invoice took 10 minutes of its 20, and the mail 20 of its 10.
fn open_evening_without_invoice() -> BrowserTab {
  var tab = open_quiet_tab()
  add_task(tab, "Invoice", 20, due_by: "10:00")
  add_task(tab, "Mail", 10)
  tab.click("Start the day")
  for minutes in [10, 20] {
    come_back_after(edit tab, 1m * minutes)
    tab.click("Done")
  }

  choose_option(tab, "Invoice", "Remove")
  expect tab.texts(css(".tasks .title")) == ["Mail"]
  tab.click("Finish the day")
  tab.reload()
  tab
}

fn compared(tab: BrowserTab) -> List<Text> {
  tab.texts(css(".headline")) + tab.texts(css(".entry-text:has(.title)")) + tab.texts(css(".badge"))
}

test "a done task that she removes keeps its tick, its verdict and its share of the headline" {
  set_time_limit(2m)
  tab = open_evening_without_invoice()
  for _ in 0..each(0, 2) { tab.click("Invoice is done") }
  expect tab.is_checked("Invoice is done")
  expect compared(tab) == [
    "You finished 2 timed tasks in 30m, just as you estimated.",
    "Invoice due by 10:00 AM: in time removed from the list",
    "Mail",
    "10m under",
    "10m over",
  ]
  tab.click("Keep working")
  expect tab.texts(css(".tasks .title")) == ["Mail"]
  plan_new_day(tab)
  expect task_rows(tab).is_empty()
}

test "unticked in the comparison, it's unfinished and stays removed" {
  set_time_limit(2m)
  tab = open_evening_without_invoice()
  tab.click("Invoice is done")
  expect compared(tab) == [
    "You finished 1 timed task in 20m, 100% more than you estimated.",
    "Invoice due by 10:00 AM: unfinished removed from the list",
    "Mail",
    "10m over",
  ]
  tab.click("Keep working")
  expect tab.texts(css(".tasks .title")) == ["Mail"]
  plan_new_day(tab)
  expect task_rows(tab).is_empty()
}

test "a done task that she removes stays in the comparison even if it wasn't timed" {
  set_time_limit(2m)
  tab = open_started_day()
  tab.click("Mail is done")
  choose_option(tab, "Mail", "Remove")
  tab.click("Finish the day")
  for is_done in [true, false] {
    expect tab.is_visible("removed from the list") and tab.is_checked("Mail is done") == is_done
    expect tab.is_visible("not timed") == is_done
    tab.click("Mail is done")
  }
}

test "a done task that another tab removes during an edit takes the edit, and stays removed" {
  set_time_limit(2m)
  var tab = open_quiet_tab()
  add_task(tab, "Invoice", 20)
  add_task(tab, "Mail", 30)
  tab.click("Start the day")
  come_back_after(edit tab, 20m)
  tab.click("Done")
  come_back_after(edit tab, 5m)
  choose_option(tab, "Invoice", "Edit")
  choose_option(open_tab("/"), "Invoice", "Remove")
  tab.type("Task", "Bill")
  tab.click("Save")
  expect tab.texts(css(".tasks .title")) == ["Mail"]

  tab.click("Finish the day")
  expect tab.is_checked("Bill is done")
  expect compared(tab) == [
    "You finished 1 timed task in 20m, just as you estimated.",
    "Bill removed from the list",
    "Mail",
    "spot on",
  ]
  tab.click("Correct 9:20 AM")
  expect tab.texts(css("option")) == ["Mail", "Break", "Interruption"]
}
