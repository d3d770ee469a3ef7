import test_tabs { BrowserTab, css, open_tab }
import ../steps { add_task, choose_option, open_day_of_mail, task_rows }

with test_tabs

// This leaves out the hint that's always beside Start the day while her list is empty.
fn messages(tab: BrowserTab) -> List<Text> {
  tab.texts(css("[role=alert], [role=status]")).filter(it => it is not "" | "Add a task first.")
}

test "Rhythm refuses a Get ready of 16, keeps it, gives the range and saves no other length" {
  tab = open_day_of_mail(600)
  saved = tab.stored(:local, "day")
  tab.click("Rhythm")
  tab.type("Minutes of focus", "25")
  tab.type("Get ready", "16")
  tab.click("Save")
  expect tab.value("Get ready") == "16" and messages(tab) == ["Enter from 0 to 15 minutes."]
  expect tab.is_visible("Your rhythm") and tab.stored(:local, "day") == saved
  for button in ["Cancel", "Rhythm"] { tab.click(button) }
  expect tab.value("Get ready") == "0" and messages(tab).is_empty()
}

test "a new task with a bad estimate stays as she typed it, and is added once that's mended" {
  estimate = each("0", "2000", "1h")
  tab = open_tab("/")
  tab.type("New task", "Mail")
  tab.type("Estimate in minutes", estimate)
  tab.click("Add task")
  expect task_rows(tab).is_empty() and messages(tab) == ["Enter from 1 to 1440 minutes."]
  expect tab.value("New task") == "Mail" and tab.value("Estimate in minutes") == estimate

  tab.type("Estimate in minutes", "60")
  tab.click("Add task")
  expect task_rows(tab) == ["Mail Small task · 1h"] and messages(tab).is_empty()
}

type Place = rhythm | new_task | old_task

const minutes_fields: List<(Place, Text, Int, Int)> = [
  (:rhythm, "Minutes of focus", 10, 180),
  (:rhythm, "Minutes of break", 1, 60),
  (:rhythm, "Shortest gap for concentration", 5, 480),
  (:rhythm, "Warm-up after an interruption", 1, 30),
  (:rhythm, "Get ready", 0, 15),
  (:new_task, "Estimate in minutes", 1, 1440),
  (:old_task, "Estimated minutes", 1, 1440),
]

// Opens the form, and changes something else in it that a refusal mustn't save either.
fn Place.open_in(self, tab: BrowserTab) {
  match self {
    :rhythm => {
      tab.click("Rhythm")
      tab.type("The day ends at", "16:00")
    }
    :new_task => tab.type("New task", "Post")
    :old_task => {
      choose_option(tab, "Mail", "Edit")
      tab.click("It needs concentration")
    }
  }
}

test "every field for minutes takes its whole range, and refuses all else by giving that range" {
  set_time_limit(3m)
  (place, field, least, most) = each(minutes_fields)
  button = if place == :new_task { "Add task" } else { "Save" }
  tab = open_tab("/")
  add_task(tab, "Mail", 60)
  saved = tab.stored(:local, "day")
  place.open_in(tab)
  for text in ["{least - 1}", "{most + 1}", "", "five", "1h", "2.5", "12.5", "9".repeat(30)] {
    tab.type(field, text)
    tab.click(button)
    expect messages(tab) == ["Enter from {least} to {most} minutes."]
    expect tab.value(field) == text and tab.stored(:local, "day") == saved
  }

  for minutes in [most, least] {
    before = tab.stored(:local, "day")
    tab.type(field, "{minutes}")
    tab.click(button)
    expect tab.stored(:local, "day") != before
    place.open_in(tab)
    expect messages(tab).is_empty()
    expect tab.value(field) == if place == :new_task { "30" } else { "{minutes}" }
  }
}
