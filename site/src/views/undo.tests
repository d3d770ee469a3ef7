import test_tabs { BrowserTab }
import ../steps {
  add_appointment, add_task, appointment_rows, choose_option, come_back_after, open_quiet_tab,
  open_started_day, plan_new_day, task_rows, timer,
}

with test_tabs

// Every way to take something off her lists.
type Removal = task | appointment | ended_at_once

fn Removal.make(self, tab: BrowserTab) {
  match self {
    :task => choose_option(tab, "Essay", "Remove")
    :appointment => choose_option(tab, "Review", "Remove")
    :ended_at_once => tab.click("It's over")
  }
}

fn open_call() -> BrowserTab {
  tab = open_started_day()
  add_appointment(tab, "Call", "09:00", "09:30", ticks: ["It happens every day"])
  tab
}

fn entries(tab: BrowserTab) -> List<Text> { task_rows(tab) + appointment_rows(tab) }

test "whatever takes an entry off her lists, Undo puts it back" {
  tab = open_call()
  before = entries(tab)
  each(Removal.all).make(tab)
  expect entries(tab).size == before.size - 1
  tab.click("Undo")
  expect entries(tab) == before
}

test "an Undo that's left over from the day before changes nothing, and says so" {
  set_time_limit(3m)
  tab = open_call()
  each(Removal.all).make(tab)
  plan_new_day(tab)
  before = entries(tab)
  tab.click("Undo")
  expect entries(tab) == before
  expect tab.is_visible("That can't be undone, since its day is gone.")
}

test "undoing It's over also undoes an edit that she has made since" {
  set_time_limit(2m)
  var tab = open_quiet_tab()
  add_task(tab, "Mail", 60)
  add_appointment(tab, "Call", "09:00", "09:30")
  tab.click("Start the day")
  come_back_after(edit tab, 10m)
  tab.click("It's over")
  choose_option(tab, "Call", "Edit")
  tab.type("What is it?", "Client")
  tab.click("Save")
  expect appointment_rows(tab) == ["Client 9:00 AM to 9:10 AM"]
  tab.click("Undo")
  expect appointment_rows(tab) == ["Call 9:00 AM to 9:30 AM"]
  expect timer(tab) == "Call | until 9:30 AM | 0m"
}
