import test_tabs { css, open_tab }
import ./steps { come_back_after, open_started_day }

with test_tabs

test "a saved day whose log names a task that isn't there is refused, and the page says so" {
  var tab = open_started_day()
  come_back_after(edit tab, 2m)
  tab.click("Step away")
  saved = tab.stored(:local, "day") else panic("nothing was saved")
  tab.store(:local, "day", saved.replace(`{"focus":0}`, `{"focus":7}`))
  expect tab.is_visible("Your saved day can't be read. Your next change will replace it.")

  // An open tab keeps the last day that it could read, and a new one starts empty.
  expect tab.title() == "1:00 · Take a break"
  tab.reload()
  expect tab.title() == "Pacer" and tab.is_visible("Add a task first.")
}
