import ../fixtures { call, deep, logged, not_before, planned, small, started_day }

test "a break that's put off comes ten minutes later, and is longer" {
  var day = started_day(80, [small("mail", 100)], [])
  day.apply(:resume, 50)
  expect planned(day) == "mail 10, break 12, free 8"
}

test "a pick that comes a minute into a break puts it off for ten" {
  var day = started_day(80, [small("mail", 100), small("bill", 100)], [])
  day.apply(:pick(1), 51)
  expect planned(day) == "bill 10, break 11, free 8"
}

test "a task that was nearly finished gets the whole ten minutes too" {
  var day = started_day(80, [small("mail", 53)], [])
  day.apply(:resume, 51)
  day.advance(65)
  expect logged(day) == "mail 50, break 1, mail 10, break 4"
}

// It's minute 50, and she has just put off her break to go on with the report.
fn put_off_day() -> Day {
  var day = started_day(80, [deep("report", 58), small("mail", 100)], [])
  day.apply(:resume, 50)
  day
}

test "a put-off break comes once its task stops, even if she takes that back" {
  (stop, undo) = each(
    (Change.set_status(0, :done), Change.set_status(0, :open)),
    (:tick(0), :untick(0)),
    (:set_status(0, :postponed), :set_status(0, :open)),
    (:remove_task(0), :set_status(0, :open)),
    (:set_rhythm(Rhythm { minimum_gap: 81 }), :set_rhythm(Rhythm {})),
  )
  (now, expected) = each((50, "break 10,"), (55, "break 11,"))
  var day = put_off_day()
  for change in [stop, undo] {
    day.apply(:change(change), now)
    expect planned(day).starts_with(expected)
  }
}

test "an appointment ends the putting off, even if it's over in its first minute" {
  var day = put_off_day()
  day.apply(:change(:add_appointment(call(52, 57))), 50)
  day.apply(:change(:edit_appointment(call(52, 57).ended_at(52))), 52)
  expect planned(day).starts_with("break 11, report 6")
}

test "a task that follows by the usual rules doesn't inherit the putting off" {
  var day = started_day(80, [deep("report", 100), small("bill", 2)], [])
  day.apply(:resume, 51)
  day.apply(:change(:set_status(0, :done)), 52)
  day.advance(60)
  expect logged(day) == "report 50, break 1, report 1, bill 4, break 4"
}

test "a change to the list leaves her with the task that the break is put off for" {
  var day = started_day(73, [small("mail", 50), small("bill", 100)], [])
  day.apply(:change(:set_status(0, :done)), 50)
  day.apply(:resume, 50)
  day.apply(:change(:add_task(small("note", 5))), 50)
  expect planned(day) == "bill 10, break 12, free 1"
}

test "a correction ends the putting off only if it says that she has left the task" {
  var day = put_off_day()
  day.apply(:correct(Span { start: 0, end: 20 }, :focus(1)), 55)
  expect planned(day).starts_with("report 5, break 12")
  day.apply(:correct(Span { start: 53, end: 55 }, :focus(1)), 55)
  expect planned(day).starts_with("break 11,")
}

test "a day that was saved with a put-off break and no task for it keeps its ten minutes" {
  var day = started_day(90, [small("mail", 100)], [])
  day.advance(51)
  (day.mode, day.no_break_before) = (:working, 61)
  day.advance(65)
  expect logged(day) == "mail 50, break 1, mail 10, break 4"
}

test "coming back from an interruption doesn't put off a break that's due" {
  var day = started_day(80, [small("mail", 100)], [])
  day.apply(:interrupt, 50)
  day.apply(:resume, 53)
  expect planned(day) == "break 10, warm-up 5, mail 12"
}

test "a task that she makes wait stops at once, and so does the putting off of her break" {
  (first, expected) = each((55, "report 3, break 12, mail 10"), (56, "break 11, report 3, mail 11"))
  var day = put_off_day()
  day.apply(:change(:edit_task(day.agenda.tasks[0], not_before(first, deep("report", 58)))), 55)
  expect planned(day) == expected
}
