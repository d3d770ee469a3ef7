import ../cue { Cue }
import ../fixtures { deep, logged, not_before, planned, small, started_day }

test "other work goes on around a task that waits, and then the timer waits for her" {
  var day = started_day(120, [not_before(60, deep("report", 60)), small("invoice", 20)], [])
  expect planned(day) == "invoice 20, break 4, free 36, report 50, break 10"
  day.apply(:change(:tick(1)), 20)
  expect not day.advanced(59).can_pick(0) and day.advanced(60).can_pick(0)
  expect Cue.of(day.advanced(59))?.phase == :free and Cue.of(day.advanced(60))?.phase == :ready
  day.apply(:resume, 65)
  day.advance(70)
  expect logged(day) == "invoice 20, break 45, report 5"
}

test "the end of one task's wait doesn't take her off another" {
  day = started_day(510, [not_before(30, deep("report", 60)), small("invoice", 80)], [])
  expect planned(day).starts_with("invoice 50, break 10, invoice 30, report 20,")
}

test "a correction can give a task minutes from before its time, but doesn't end its wait" {
  var day = started_day(60, [not_before(100, small("mail", 30)), small("bill", 30)], [])
  day.apply(:correct(Span { start: 0, end: 10 }, :focus(0)), 10)
  day.advance(15)
  expect logged(day) == "mail 10, bill 5"
}
