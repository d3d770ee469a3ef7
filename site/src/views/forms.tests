import test_tabs { BrowserTab, css, open_tab, wait }
import ../steps {
  add_appointment, add_task, appointment_rows, choose_option, come_back_after, logged,
  open_day_of_mail, open_last_minute, open_started_day, plan_new_day, save_setting, task_rows,
}

with test_tabs

// How to open a form, and something to enter in it.
data Entry { buttons: List<Text>, field: Text, text: Text }

const dialogs = [
  Entry { buttons: ["Options for Mail", "Edit"], field: "Task", text: "Post" },
  Entry { buttons: ["Add appointment"], field: "What is it?", text: "Dentist" },
  Entry { buttons: ["Options for Review", "Edit"], field: "What is it?", text: "Demo" },
  Entry { buttons: ["So far", "Correct 9:00 AM"], field: "To", text: "09:02" },
  Entry { buttons: ["Rhythm"], field: "Minutes of focus", text: "25" },
]

const other_forms = [
  Entry { buttons: [], field: "New task", text: "Ring the" },
  Entry { buttons: [], field: "Estimate in minutes", text: "1h" },
]

test "what she has entered in any form outlasts the end of the day, and its reopening" {
  set_time_limit(5m)
  entry = each(dialogs[..] + other_forms[..])
  tab = open_last_minute()
  for button in entry.buttons { tab.click(button) }
  tab.type(entry.field, entry.text)
  wait(1m)
  open_tab("/").click("Keep working")
  expect tab.value(entry.field) == entry.text
}

test "a dialog about one day closes if another tab begins the next" {
  set_time_limit(5m)
  entry = each(dialogs)
  tab = open_last_minute()
  for button in entry.buttons { tab.click(button) }
  expect tab.is_visible("Save")
  plan_new_day(open_tab("/"))
  expect not tab.is_visible("Save")
}

test "the focus goes back to the row whose dialog she has closed" {
  tab = open_started_day()
  options = each("Options for Mail", "Options for Review")
  tab.press_in(options, "enter")
  tab.press("enter")
  expect tab.is_visible("Save")
  tab.press("escape")
  expect tab.is_focused(options)
}

// It's 9:28, and she has typed a new title for the call that she's in, but not saved it.
fn open_renamed_call(ticks: [Str] = []) -> BrowserTab {
  var tab = open_day_of_mail(60)
  add_appointment(tab, "Call", "09:00", "09:30", ticks: ticks)
  come_back_after(edit tab, 28m)
  choose_option(tab, "Call", "Edit")
  tab.type("What is it?", "Client call")
  tab
}

test "a new title leaves alone the minutes that another tab has added, and the usual time" {
  set_time_limit(2m)
  tab = open_renamed_call(ticks: ["It happens every day"])
  other = open_tab("/")
  for _ in 0..2 { other.press("m") }
  tab.click("Save")
  expect appointment_rows(tab) == ["Client call 9:00 AM to 9:40 AM · daily"]
  plan_new_day(tab)
  expect appointment_rows(tab) == ["Client call 9:00 AM to 9:30 AM · daily"]
}

test "an appointment that another tab has removed stays removed, today and tomorrow" {
  set_time_limit(2m)
  tab = open_renamed_call()
  if each(false, true) { tab.click("It happens every day") }
  choose_option(open_tab("/"), "Call", "Remove")
  tab.click("Save")
  expect appointment_rows(tab).is_empty()
  plan_new_day(tab)
  expect appointment_rows(tab).is_empty()
}

test "a new title leaves alone the estimate that another tab has saved" {
  (tab, other) = (open_day_of_mail(60), open_tab("/"))
  for it in [tab, other] { choose_option(it, "Mail", "Edit") }
  other.type("Estimated minutes", "20")
  other.click("Save")
  tab.type("Task", "Post")
  tab.click("Save")
  expect task_rows(tab) == ["Post Small task · 20m"]
}

test "Rhythm closes unsaved when another tab plans a new day, which has her usual end" {
  set_time_limit(2m)
  tab = open_day_of_mail(60)
  save_setting(tab, "The day ends at", "12:00")
  tab.click("Rhythm")
  plan_new_day(open_tab("/"))
  expect not tab.is_visible("Your rhythm") and tab.value("and finish by") == "17:30"
  tab.click("Rhythm")
  expect tab.is_visible("Your rhythm") and tab.value("The day ends at") == "17:30"
}

test "an end that she has left alone doesn't stop Rhythm from saving, even once it has passed" {
  set_time_limit(2m)
  tab = open_last_minute()
  tab.click("Rhythm")
  tab.type("Minutes of focus", "25")
  wait(1m)
  open_tab("/").click("Keep working")
  expect not tab.is_visible("That time has passed.")
  for button in ["Save", "Rhythm"] { tab.click(button) }
  expect tab.value("Minutes of focus") == "25" and tab.value("The day ends at") == "10:17"
}

test "a correction that changes nothing leaves alone one that another tab has saved" {
  set_time_limit(2m)
  var tab = open_day_of_mail(60)
  come_back_after(edit tab, 10m)
  other = open_tab("/")
  for button in ["So far", "Correct 9:00 AM"] {
    for it in [tab, other] { it.click(button) }
  }

  other.type("It was really", "Break")
  for it in [other, tab] { it.click("Save") }
  expect logged(tab) == ["9:00 AM Break 10m"]
}

// An input, with what it holds at first and what each of two tabs would change it to. A checkbox
// holds "on" or "off".
data Input { label: Text, first: Text, here: Text, there: Text }

fn input(label: Str, first: Str, here: Str, there: Str) -> Input {
  Input { label, first, here, there }
}

fn Input.is_checkbox(self) -> Bool { @first is "on" | "off" }

fn Input.read(self, tab: BrowserTab) -> Text {
  if not @is_checkbox() { return tab.value(@label) }
  if tab.is_checked(@label) { "on" } else { "off" }
}

fn Input.enter(self, tab: BrowserTab, text: Str) {
  if @is_checkbox() { tab.click(@label) } else { tab.type(@label, text) }
}

type Editor = of_task | of_appointment | of_rhythm

// A field with two inputs has one of them changed in each tab.
fn Editor.fields(self) -> List<List<Input>> {
  match self {
    :of_task => [
      [input("Task", "Mail", "Post", "Bills")],
      [input("Estimated minutes", "60", "20", "45")],
      [input("It needs concentration", "off", "on", "on")],
      [input("Not before", "10:00", "10:30", "10:00"), input("Due by", "12:00", "12:00", "10:15")],
    ]
    :of_appointment => [
      [input("What is it?", "Call", "Demo", "Walk")],
      [input("From", "13:00", "13:30", "13:00"), input("To", "14:00", "14:00", "13:15")],
      [input("It counts as rest, as lunch does", "off", "on", "on")],
      [input("It happens every day", "on", "off", "off")],
    ]
    :of_rhythm => [
      [input("Minutes of focus", "50", "25", "90")],
      [input("Minutes of break", "10", "4", "20")],
      [input("Shortest gap for concentration", "45", "30", "60")],
      [input("Warm-up after an interruption", "5", "2", "8")],
      [input("Get ready", "0", "3", "15")],
      [input("The day ends at", "17:30", "16:00", "19:00")],
    ]
  }
}

fn Editor.open_in(self, tab: BrowserTab) {
  match self {
    :of_task => tab.click(css(".tasks [aria-label^=Options]"))
    :of_appointment => tab.click(css(".appointments [aria-label^=Options]"))
    :of_rhythm => return tab.click("Rhythm")
  }

  tab.click("Edit")
}

test "when another tab has changed every field, a save wins only the one that it changed, if any" {
  set_time_limit(5m)
  editor = each(Editor.all)
  changed_here = each(-1..editor.fields().size)
  (here, there) = (open_tab("/"), open_tab("/"))
  add_task(here, "Mail", 60, not_before: "10:00", due_by: "12:00")
  add_appointment(here, "Call", "13:00", "14:00", ticks: ["It happens every day"])
  for tab in [here, there] { editor.open_in(tab) }
  var expected = List<Text>()
  for i, field in editor.fields() {
    for it in field {
      it.enter(there, it.there)
      if i == changed_here { it.enter(here, it.here) }
      expected.push(if i == changed_here { it.here } else { it.there })
    }
  }

  for tab in [there, here] { tab.click("Save") }
  editor.open_in(there)
  expect editor.fields().flat_map(field => field.map(it => it.read(there))) == expected
}
