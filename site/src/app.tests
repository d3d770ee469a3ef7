import test_tabs { css, open_tab }
import ./steps { add_task, come_back_after, open_started_day }

with test_tabs

test "a saved day whose log names a task that isn't there is refused, and the page says so" {
  var tab = open_started_day()
  come_back_after(edit tab, 2m)
  tab.click("Step away")
  saved = tab.stored(:local, "day") else panic("nothing was saved")
  tab.store(:local, "day", saved.replace(`{"focus":0}`, `{"focus":7}`))
  expect tab.is_visible("Your saved day can't be read. Your next change will replace it.")

  // An open tab keeps the last day that it could read, and a new one starts empty.
  expect tab.title() == "1:00 · Take a break"
  tab.reload()
  expect tab.title() == "Pacer" and tab.is_visible("Add a task first.")
}

test "each screen fits a phone, even with a long title" {
  set_time_limit(2m)
  tab = open_tab("/")
  tab.resize(360, 740)
  add_task(tab, "W".repeat(60), 30)
  expect not tab.overflows_horizontally(css("html"))
  tab.click("Start the day")
  expect not tab.overflows_horizontally(css("html"))
  tab.click("Finish the day")
  expect not tab.overflows_horizontally(css("html"))
  expect tab.title() == "Pacer"
}

test "a running day survives random clicks, keys and reloads" {
  set_time_limit(5m)
  open_started_day().run_random_steps(80)
}
