import test_tabs { BrowserTab }
import ../steps {
  add_appointment, appointment_rows, choose_option, open_started_day, plan_new_day, task_rows,
}

with test_tabs

// Every way to take something off her lists.
type Removal = task | appointment | ended_at_once

fn Removal.make(self, tab: BrowserTab) {
  match self {
    :task => choose_option(tab, "Essay", "Remove")
    :appointment => choose_option(tab, "Review", "Remove")
    :ended_at_once => tab.click("It's over")
  }
}

fn open_call() -> BrowserTab {
  tab = open_started_day()
  add_appointment(tab, "Call", "09:00", "09:30", ticks: ["It happens every day"])
  tab
}

fn entries(tab: BrowserTab) -> List<Text> { task_rows(tab) + appointment_rows(tab) }

test "whatever takes an entry off her lists, Undo puts it back" {
  tab = open_call()
  before = entries(tab)
  each(Removal.all).make(tab)
  expect entries(tab).size == before.size - 1
  tab.click("Undo")
  expect entries(tab) == before
}

test "an Undo that's left over from the day before changes nothing, and says so" {
  set_time_limit(3m)
  tab = open_call()
  each(Removal.all).make(tab)
  plan_new_day(tab)
  before = entries(tab)
  tab.click("Undo")
  expect entries(tab) == before
  expect tab.is_visible("That can't be undone, since its day is gone.")
}
