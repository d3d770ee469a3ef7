// What the page tests share. Their clock starts just after 9:00 on Monday, March 1, 2027.
import test_tabs { BrowserTab, css, open_tab, wait }

pub fn add_task(
  tab: BrowserTab,
  title: Str,
  estimate: Int,
  needs_concentration: Bool = false,
  not_before: Str = "",
  due_by: Str = "",
) {
  tab.type("New task", title)
  tab.type("Estimate in minutes", "{estimate}")
  if needs_concentration { tab.click("Needs concentration") }
  if not_before != "" or due_by != "" {
    tab.click("Give it a time")
    tab.type("Not before", not_before)
    tab.type("Due by", due_by)
  }

  tab.click("Add task")
}

pub fn choose_option(tab: BrowserTab, title: Str, option: Str) {
  tab.click("Options for {title}")
  tab.click(option)
}

pub fn task_rows(tab: BrowserTab) -> List<Text> { tab.texts(css(".tasks .entry-text")) }

pub fn add_appointment(tab: BrowserTab, title: Str, start: Str, end: Str, ticks: [Str] = []) {
  tab.click("Add appointment")
  tab.type("What is it?", title)
  tab.type("From", start)
  tab.type("To", end)
  for label in ticks { tab.click(label) }
  tab.click("Save")
}

pub fn appointment_rows(tab: BrowserTab) -> List<Text> {
  tab.texts(css(".appointments .entry-text"))
}

pub fn save_setting(tab: BrowserTab, field: Str, value: Str) {
  tab.click("Rhythm")
  tab.type(field, value)
  tab.click("Save")
}

// Enters a day that has a scrap of 20 minutes, then a gap of 90, and then the whole afternoon.
pub fn open_planned_day() -> BrowserTab {
  tab = open_tab("/")
  add_task(tab, "Essay", 70, needs_concentration: true)
  add_task(tab, "Mail", 15)
  add_appointment(tab, "Stand-up", "09:20", "09:30")
  add_appointment(tab, "Review", "11:00", "12:00")
  tab
}

pub fn coming_up(tab: BrowserTab) -> List<Text> { tab.texts(css(".schedule li")) }

// Sound needs a real browser, in which a long wait is slow, so this turns the chime off.
pub fn open_quiet_tab() -> BrowserTab {
  tab = open_tab("/")
  tab.store(:local, "alerts", `{"chimes":false}`)
  tab
}

pub fn open_started_day() -> BrowserTab {
  tab = open_quiet_tab()
  add_task(tab, "Essay", 70, needs_concentration: true)
  add_task(tab, "Mail", 15)
  add_appointment(tab, "Review", "11:00", "12:00")
  tab.click("Start the day")
  tab
}

pub fn open_day_of_mail(estimate: Int) -> BrowserTab {
  tab = open_quiet_tab()
  add_task(tab, "Mail", estimate)
  tab.click("Start the day")
  tab
}

// Reads the timer's heading, when it ends and the rest that's owed.
pub fn timer(tab: BrowserTab) -> Text {
  [".timer h2", ".dial small", ".owed"].flat_map(selector => tab.texts(css(selector))).join(" | ")
}

pub fn logged(tab: BrowserTab) -> List<Text> { tab.texts(css(".log li")) }

// Lets time pass with the page closed, which is much quicker than drawing each second of it.
pub fn come_back_after(edit tab: BrowserTab, time: Duration) {
  tab.close()
  wait(time)
  tab = open_tab("/")
}

// Plans a new day once this one has ended.
pub fn start_afresh(tab: BrowserTab) {
  for button in ["Plan a new day", "Start afresh"] { tab.click(button) }
}

pub fn plan_new_day(tab: BrowserTab) {
  tab.click("Finish the day")
  start_afresh(tab)
}

// It's 9:10. She's on a long report, and has just added an invoice that's due by 9:45.
pub fn open_late_invoice() -> BrowserTab {
  var tab = open_quiet_tab()
  add_task(tab, "Report", 150, needs_concentration: true)
  tab.click("Start the day")
  come_back_after(edit tab, 10m)
  add_task(tab, "Invoice", 20, due_by: "09:45")
  tab
}

// It's 9:01, and the day ends at 9:02.
pub fn open_last_minute() -> BrowserTab {
  var tab = open_started_day()
  save_setting(tab, "The day ends at", "09:02")
  come_back_after(edit tab, 1m)
  tab
}
