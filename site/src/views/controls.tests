import test_tabs { css, open_tab }
import ../steps { open_started_day, timer }

with test_tabs

test "keys press the timer's buttons, unless she's typing" {
  tab = open_started_day()
  tab.press("i")
  tab.press("s")
  expect timer(tab) == "Essay | until 9:05 AM | 0m"
  tab.type("New task", "dia")
  expect tab.texts(css(".eyebrow")) == ["Warm-up"] and tab.is_visible("0 of 2 done")
}

test "holding D down finishes just one task" {
  tab = open_started_day()
  tab.key_down("d")
  tab.key_repeat("d")
  tab.key_up("d")
  expect tab.is_visible("1 of 2 done")
}

test "two tabs run one timer" {
  first = open_started_day()
  second = open_tab("/")
  first.click("Interrupted")
  second.click("I'm back")
  expect timer(first) == "Essay | until 9:05 AM | 0m"
}
