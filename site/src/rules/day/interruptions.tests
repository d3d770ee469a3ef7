import ../fixtures { call, deep, logged, planned, small, started_day }

test "after an interruption she warms up, and goes on with the same task" {
  var day = started_day(90, [deep("essay", 40), small("mail", 20)], [])
  day.apply(:interrupt, 20)
  day.apply(:resume, 27)
  expect logged(day) == "essay 20, interruption 7"
  expect planned(day) == "warm-up 5, essay 20, break 9, mail 20, break 4, free 5"
}

test "an interruption that leaves too short a gap moves concentration to the next long one" {
  var day = started_day(140, [deep("essay", 50), small("mail", 20)], [call(60, 90)])
  day.apply(:interrupt, 10)
  day.apply(:resume, 16)
  expect planned(day) == "warm-up 5, mail 20, break 7, free 12, call 30, essay 40, break 8, free 2"
}

test "an interruption of a few seconds still costs a warm-up" {
  var day = started_day(300, [small("mail", 30)], [])
  day.apply(:interrupt, 10)
  day.apply(:resume, 10)
  day.advance(20)
  expect logged(day) == "mail 10, warm-up 5, mail 5"
}

test "an interruption of a few seconds still cuts the gap short" {
  var day = started_day(60, [deep("essay", 50)], [])
  day.apply(:interrupt, 20)
  day.apply(:resume, 20)
  expect planned(day) == "break 4, free 36"
}

test "correcting all of an interruption takes it back, before or after she says that she's back" {
  var day = started_day(60, [deep("essay", 50)], [])
  day.apply(:interrupt, 20)
  correction = Command.correct(Span { start: 20, end: 25 }, :focus(0))
  for command in each([correction, :resume], [:resume, correction]) { day.apply(command, 25) }
  expect planned(day) == "essay 25, break 10"
}

test "taking back one interruption leaves an earlier one of a few seconds in force" {
  var day = started_day(60, [deep("essay", 50), small("mail", 20)], [])
  for (command, now) in [(Command.interrupt, 20), (:resume, 20), (:interrupt, 22), (:resume, 23)] {
    day.apply(command, now)
  }

  day.apply(:correct(Span { start: 22, end: 23 }, :rest), 23)
  expect not day.can_pick(0)
  expect planned(day).starts_with("warm-up 3, mail 20,")
}

test "saving a warm-up's row as it stands doesn't take back an interruption of a few seconds" {
  var day = started_day(60, [deep("essay", 50), small("mail", 20)], [])
  day.apply(:interrupt, 20)
  day.apply(:resume, 20)
  day.apply(:correct(Span { start: 20, end: 22 }, :warm_up(1)), 22)
  expect logged(day) == "essay 20, warm-up 2"
  expect not day.can_pick(0)
  expect planned(day).starts_with("warm-up 3, mail 20,")
}

test "giving its warm-up to her task does take back an interruption of a few seconds" {
  var day = started_day(60, [deep("essay", 50), small("mail", 20)], [])
  day.apply(:interrupt, 20)
  day.apply(:resume, 20)
  day.apply(:correct(Span { start: 20, end: 22 }, :focus(0)), 22)
  expect planned(day) == "essay 28, break 10"
}

test "an appointment ends an interruption, and the warm-up waits" {
  var day = started_day(45, [small("mail", 10)], [call(20, 30)])
  day.apply(:interrupt, 5)
  day.advance(35)
  expect logged(day) == "mail 5, interruption 15, call 10, break 5"
  expect planned(day) == "warm-up 5, mail 5"
}
