import ../fixtures { call, deep, logged, lunch, planned, small, started_day }

test "time away counts toward the next break" {
  var day = started_day(84, [small("mail", 100)], [])
  day.apply(:step_away, 30)
  day.apply(:resume, 34)
  expect planned(day) == "mail 40, break 10"
}

// She's owed ten minutes when the first call ends, at minute 60.
fn between_calls(second: Minute) -> Day {
  started_day(120, [deep("report", 200), small("mail", 30)], [call(50, 60), call(second, 120)])
}

test "a break that's owed as a gap opens is no part of it" {
  var day = between_calls(105)
  expect planned(day) == "report 50, call 10, break 10, mail 30, break 5, call 15"
  day.advance(70)
  expect not day.can_pick(0)
  day.apply(:resume, 70)
  day.advance(80)
  expect logged(day) == "report 50, call 10, break 10, mail 10"
}

test "a wait of under ten minutes once she's rested is part of the gap" {
  (start, expected) = each((70, "report 45,"), (73, "report 42,"), (79, "report 36,"), (80, "mail"))
  var day = between_calls(115)
  expect planned(day) == "report 50, call 10, break 10, report 45, call 5"
  day.apply(:resume, start)
  expect planned(day).starts_with(expected)
}

test "a long lunch is no part of that wait" {
  (start, expected) = each((89, "report 36"), (90, "mail 30, break 5"))
  var day = started_day(125, [deep("report", 200), small("mail", 30)], [lunch(50, 80)])
  day.apply(:resume, start)
  expect planned(day) == expected
}

test "the gap begins when she starts work, and a later break is part of it" {
  var day = between_calls(105)
  expect not day.advanced(61).can_pick(0)
  day.apply(each(Command.resume, :pick(0)), 60)
  expect planned(day) == "report 10, break 12, report 23, call 15"
}

test "a break that's owed after an interruption is no part of the gap" {
  (end, is_allowed) = each((109, false), (110, true))
  var day = started_day(end, [deep("report", 200)], [])
  day.apply(:interrupt, 50)
  day.apply(:resume, 55)
  expect planned(day).contains("report") == is_allowed
  expect day.advanced(65).can_pick(0) == is_allowed
}

test "nor is one after an appointment that isn't in the log" {
  var day = started_day(95, [deep("report", 200)], [])
  day.apply(:change(:add_appointment(call(40, 50))), each(50, 55))
  expect not planned(day).contains("report") and not day.advanced(60).can_pick(0)
}

test "a break that she worked through is owed again" {
  var day = started_day(200, [small("mail", 100)], [])
  day.advance(60)
  expect day.pace().rest_owed(day.agenda.rhythm) == 0
  day.apply(:correct(Span { start: 50, end: 60 }, :focus(0)), 60)
  expect day.pace().rest_owed(day.agenda.rhythm) == 12
}

test "a break comes at once if she's owed more than a whole new one, and pays all of it" {
  var day = started_day(70, [small("mail", 100)], [])
  day.apply(:change(:set_rhythm(Rhythm { rest: 5 })), 40)
  expect planned(day) == "break 8, mail 22"
}

test "an interruption that she reports afterward costs the warm-up of its time" {
  (start, expected) = each((8, 5), (12, 2))
  var day = started_day(70, [small("mail", 100)], [])
  day.apply(:step_away, 5)
  day.apply(:change(:set_rhythm(Rhythm { warm_up: 2 })), 10)
  day.apply(:correct(Span { start, end: start + 2 }, :interruption), 20)
  expect day.pace().warm_up_left == expected
}

test "a rhythm that's saved while the day is finished applies from then, if she reopens it" {
  var day = started_day(200, [small("mail", 100)], [])
  day.apply(:finish, 10)
  day.apply(:change(:set_rhythm(Rhythm { focus: 10 })), 30)
  (reopened_at, owed) = each((35, 6 + 10), (20, 4 + 20))  // In the second, the clock has gone back.
  day.apply(:reopen, reopened_at)
  day.apply(:correct(Span { start: 10, end: 40 }, :focus(0)), 40)
  expect day.pace().rest_owed(day.agenda.rhythm) == owed
}
