import ../fixtures { call, deep, logged, small, started_day }

test "a timer that's left alone books one focus period, and stops when the day ends" {
  var day = started_day(300, [deep("essay", 200)], [call(100, 130)])
  day.advance(1000)
  expect logged(day) == "essay 50, break 50, call 30, break 170"
  expect day.mode == :finished
}

test "a clock that's set back loses nothing" {
  var day = started_day(300, [small("mail", 30)], [])
  day.advance(20)
  day.apply(:step_away, 5)
  expect logged(day) == "mail 20"
}

test "a new appointment cuts the running period short" {
  var day = started_day(40, [small("mail", 100)], [])
  day.apply(:change(:add_appointment(call(25, 40))), 10)
  day.advance(40)
  expect logged(day) == "mail 25, call 15"
}

test "concentration stops if a change makes its gap too short" {
  var day = started_day(100, [deep("essay", 100), small("mail", 100)], [])
  change = each(
    Change.add_appointment(call(40, 50)),
    :set_end(44),
    :set_rhythm(Rhythm { minimum_gap: 101 }),
  )
  day.apply(:change(change), 10)
  day.advance(15)
  expect logged(day) == "essay 10, mail 5"
}
