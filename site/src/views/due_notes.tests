import json
import test_tabs { BrowserTab, css, open_tab }
import ../rules/agenda { Agenda }
import ../rules/day { Day }
import ../rules/fixtures { due_by, not_before, small }
import ../rules/minutes { at }
import ../steps {
  add_appointment, add_task, choose_option, coming_up, open_late_invoice, open_quiet_tab, task_rows,
  timer,
}

with test_tabs

fn warnings(tab: BrowserTab) -> List<Text> {
  tab.texts(css(".due-warning")) + tab.texts(css(".tasks .warning"))
}

test "a due task's row says when the plan finishes it" {
  tab = open_tab("/")
  add_task(tab, "Report", 150, needs_concentration: true)
  add_task(tab, "Invoice", 20, due_by: "11:00")
  expect coming_up(tab)[..4]
    == ["9:00 AM Report 50m", "9:50 AM Break 10m", "10:00 AM Invoice 20m", "10:20 AM Report 30m"]
  expect task_rows(tab) == [
    "Report Concentration · 2h 30m",
    "Invoice Small task · 20m Due by 11:00 AM Finishes at 10:20 AM",
  ]
  expect warnings(tab).is_empty()
}

test "two due tasks that are only just in time have no warning" {
  tab = open_tab("/")
  add_task(tab, "Report", 150, needs_concentration: true)
  add_task(tab, "Invoice", 20, due_by: "10:00")
  add_task(tab, "Mail", 30, due_by: "09:45")
  expect tab.texts(css(".finish")) == ["Finishes at 9:50 AM", "Finishes at 9:30 AM"]
  expect warnings(tab).is_empty()
}

test "the row and the timer warn of a late task, until she picks it or puts it aside" {
  set_time_limit(2m)
  tab = open_late_invoice()
  expect timer(tab) == "Report | until 9:50 AM | 2m"
  expect warnings(tab)
    == ["Invoice is due by 9:45 AM, and will be 35m late.", "Finishes at 10:20 AM, 35m late"]
  choose_option(tab, "Invoice", "Leave for tomorrow")
  expect warnings(tab).is_empty()
  choose_option(tab, "Invoice", "Do it today")
  tab.click("Work on Invoice now")
  expect warnings(tab).is_empty() and tab.texts(css(".finish")) == ["Finishes at 9:30 AM"]
}

test "she's warned before the day starts, if a due task has to wait for a long gap" {
  tab = open_quiet_tab()
  add_task(tab, "Report", 30, needs_concentration: true, due_by: "10:00")
  add_task(tab, "Invoice", 20)
  add_appointment(tab, "Call", "09:30", "10:00")
  expect warnings(tab) == ["Finishes at 10:30 AM, 30m late"]
  tab.click("Start the day")
  expect timer(tab) == "Invoice | until 9:20 AM | 0m" and not tab.is_visible("Work on Report now")
}

test "she's warned of a task that won't be finished today, even with no time left to plan" {
  tab = open_quiet_tab()
  add_task(tab, "Invoice", 20, due_by: "23:00")
  tab.type("and finish by", "08:00")
  tab.press("enter")
  expect warnings(tab) == ["Won't be finished today"]
  tab.type("and finish by", "09:15")
  tab.press("enter")
  tab.click("Start the day")
  expect warnings(tab) == [
    "Invoice is due by 11:00 PM, and won't be finished today.",
    "Won't be finished today",
    "5m of it won't fit today",
  ]
}

test "50 due tasks each have their finish, and every screen fits a phone" {
  set_time_limit(2m)
  var agenda = Agenda()
  for i in 0..50 {
    task = small("{i} {"W".repeat(60)}", 10)
    agenda.apply(:add_task(due_by(at(17, 0) - i, not_before(at(8, 0), task))))
  }

  tab = open_quiet_tab()
  tab.store(:local, "day", "\{\"day\":{json.encode(Day(agenda))}}")
  tab.resize(360, 740)
  for button in ["Start the day", "Give it a time"] { tab.click(button) }

  // Five are finished in each hour, beginning with the last on her list.
  finishes = tab.texts(css(".finish"))
  expect finishes.size == 50 and finishes[49] == "Finishes at 9:10 AM"
  expect finishes[6..9]
    == ["Won't be finished today", "Finishes at 5:30 PM, 37m late", "Finishes at 5:20 PM, 28m late"]
  expect tab.has_text(css(".due-warning"), "is due by 4:51 PM, and will be 19m late.")
  expect not tab.overflows_horizontally(css("html"))
  tab.click("Finish the day")
  expect tab.count(css(".due.warning")) == 50 and not tab.overflows_horizontally(css("html"))
}
