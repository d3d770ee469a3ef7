import ../fixtures { call, deep, logged, planned, small, started_day, ways_to_close }

test "she can pick any open task that the rules allow" {
  var day =
    started_day(200, [small("mail", 20), small("bill", 20), deep("essay", 20)], [call(30, 40)])
  day.apply(:pick(2), 2)
  day.apply(:pick(1), 5)
  day.apply(:pick(0), 31)
  day.advance(35)
  expect logged(day) == "mail 5, bill 25, call 5"
}

test "she goes back to a task that she picked, even if she left it in its first minute" {
  (leaving, expected) = each(
    (Command.interrupt, "essay 10, interruption 3, warm-up 5, mail 2"),
    (:step_away, "essay 10, break 3, mail 7"),
  )
  var day = started_day(200, [deep("essay", 70), small("mail", 15)], [])
  day.apply(:pick(1), 10)
  day.apply(leaving, 10)
  day.apply(:resume, 13)
  day.advance(20)
  expect logged(day) == expected
}

test "reopening a day accounts for the time since it ended" {
  var day = started_day(20, [small("mail", 100)], [])
  day.apply(:reopen, 35)
  expect logged(day) == "mail 20, break 15"
  expect planned(day) == "mail 30"
}

test "overtime is only added from the day's end on, and never goes past 4:00" {
  (now, end) = each((59, 60), (60, 135), (1364, 1439), (1366, 1440))
  var day = started_day(60, [small("mail", 20), deep("essay", 200)], [])
  day.apply(:finish, 30)
  day.apply(:reopen, now)
  expect day.agenda.ends_at == end and day.usual_end == 60
}

test "overtime for concentration adds the rest beyond half an hour that's still owed" {
  (now, end) = each((120, 205), (126, 205), (130, 205), (131, 206))
  var day = started_day(120, [deep("report", 200)], [])
  day.apply(:change(:set_rhythm(Rhythm { focus: 120, rest: 40 })), 0)
  day.apply(:reopen, now)
  expect day.agenda.ends_at == end
}

test "that leaves a whole gap after an opening break, and adds nothing for a small task" {
  (task, expected) =
    each((deep("report", 200), "break 40, report 45"), (small("mail", 200), "break 30"))
  var day = started_day(130, [task], [call(120, 130)])
  day.apply(:change(:set_rhythm(Rhythm { focus: 120, rest: 40 })), 0)
  day.apply(:reopen, 130)
  expect planned(day) == expected
}

test "overtime counts from the day's time if the clock is behind that" {
  var day = started_day(60, [small("mail", 200)], [])
  day.advance(60)
  day.apply(:reopen, each(0, 59))
  expect day.is_running() and planned(day) == "mail 30"
}

test "a concentration task that isn't open adds nothing to overtime" {
  var day = started_day(60, [deep("essay", 200), small("mail", 20)], [])
  day.apply(:change(each(ways_to_close(0))), 70)
  day.apply(:reopen, 75)
  expect day.agenda.ends_at == 105
}

test "an appointment or an interruption cuts overtime into gaps, even if nothing then fits" {
  var booked = started_day(60, [deep("essay", 200)], [call(110, 120)])
  booked.apply(:reopen, 75)
  expect planned(booked) == "free 35, call 10, free 30"

  var interrupted = started_day(60, [deep("essay", 200)], [])
  interrupted.apply(:reopen, 75)
  interrupted.apply(:interrupt, 100)
  interrupted.apply(:resume, 106)
  expect planned(interrupted) == "free 44" and not interrupted.can_pick(0)
}
