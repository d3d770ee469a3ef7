import ./fixtures { call, deep, describe, small, started_day }
import ./pace { Rhythm }

fn logged(day: Day) -> Text { describe(day.log, day.agenda.tasks) }

fn planned(day: Day) -> Text { describe(day.plan(), day.agenda.tasks) }

test "a timer that's left alone books one focus period, and stops when the day ends" {
  var day = started_day(300, [deep("essay", 200)], [call(100, 130)])
  day.advance(1000)
  expect logged(day) == "essay 50, break 50, call 30, break 170"
  expect day.mode == :finished
}

test "a clock that's set back loses nothing" {
  var day = started_day(300, [small("mail", 30)], [])
  day.advance(20)
  day.apply(:step_away, 5)
  expect logged(day) == "mail 20"
}

test "after an interruption she warms up, and goes on with the same task" {
  var day = started_day(90, [deep("essay", 40), small("mail", 20)], [])
  day.apply(:interrupt, 20)
  day.apply(:resume, 27)
  expect logged(day) == "essay 20, interruption 7"
  expect planned(day) == "warm-up 5, essay 20, break 9, mail 20, break 4, free 5"
}

test "an interruption that leaves too short a gap moves concentration to the next long one" {
  var day = started_day(140, [deep("essay", 50), small("mail", 20)], [call(60, 90)])
  day.apply(:interrupt, 10)
  day.apply(:resume, 16)
  expect planned(day) == "warm-up 5, mail 20, break 7, free 12, call 30, essay 40, break 8, free 2"
}

test "an interruption of a few seconds still costs a warm-up" {
  var day = started_day(300, [small("mail", 30)], [])
  day.apply(:interrupt, 10)
  day.apply(:resume, 10)
  day.advance(20)
  expect logged(day) == "mail 10, warm-up 5, mail 5"
}

test "an appointment ends an interruption, and the warm-up waits" {
  var day = started_day(45, [small("mail", 10)], [call(20, 30)])
  day.apply(:interrupt, 5)
  day.advance(35)
  expect logged(day) == "mail 5, interruption 15, call 10, break 5"
  expect planned(day) == "warm-up 5, mail 5"
}

test "time away counts toward the next break" {
  var day = started_day(84, [small("mail", 100)], [])
  day.apply(:step_away, 30)
  day.apply(:resume, 34)
  expect planned(day) == "mail 40, break 10"
}

test "a break that's put off comes ten minutes later, and is longer" {
  var day = started_day(80, [small("mail", 100)], [])
  day.apply(:resume, 50)
  expect planned(day) == "mail 10, break 12, free 8"
}

test "a new appointment cuts the running period short" {
  var day = started_day(40, [small("mail", 100)], [])
  day.apply(:change(:add_appointment(call(25, 40))), 10)
  day.advance(40)
  expect logged(day) == "mail 25, call 15"
}

test "concentration stops if a change makes its gap too short" {
  var day = started_day(100, [deep("essay", 100), small("mail", 100)], [])
  change = each(
    Change.add_appointment(call(40, 50)),
    :set_end(44),
    :set_rhythm(Rhythm { minimum_gap: 101 }),
  )
  day.apply(:change(change), 10)
  day.advance(15)
  expect logged(day) == "essay 10, mail 5"
}

test "she can pick any open task that the rules allow" {
  var day =
    started_day(200, [small("mail", 20), small("bill", 20), deep("essay", 20)], [call(30, 40)])
  day.apply(:pick(2), 2)
  day.apply(:pick(1), 5)
  day.apply(:pick(0), 31)
  day.advance(35)
  expect logged(day) == "mail 5, bill 25, call 5"
}

test "a break that she worked through is owed again" {
  var day = started_day(200, [small("mail", 100)], [])
  day.advance(60)
  expect day.pace().rest_owed(day.agenda.rhythm) == 0
  day.apply(:correct(Span { start: 50, end: 60 }, :focus(0)), 60)
  expect day.pace().rest_owed(day.agenda.rhythm) == 12
}

test "reopening a day accounts for the time since it ended" {
  var day = started_day(20, [small("mail", 100)], [])
  day.apply(:reopen, 35)
  expect logged(day) == "mail 20, break 15"
  expect planned(day) == "mail 30"
}
