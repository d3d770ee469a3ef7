// Stopping work some minutes before an appointment, in the plan and in the log.
import ./calendar { Appointment, GetReadyLength }
import ./day { Command, Day }
import ./fixtures { call, deep, due_by, getting_ready, logged, lunch, planned, small, started_day }
import ./minutes { Minute }
import ./pace { Rhythm }
import ./timeline { Activity, Totals }

fn mail_and(appointments: [Appointment], get_ready: GetReadyLength = 5, end: Minute = 510) -> Day {
  getting_ready(get_ready, started_day(end, [small("mail", 60)], appointments))
}

fn save(edit day: Day, get_ready: GetReadyLength, now: Minute) {
  day.apply(:change(:set_rhythm(Rhythm { get_ready })), now)
}

test "work stops that many minutes before an appointment" {
  (get_ready, expected) = each(
    (5, "mail 25, get ready 5, call 30, break 5, mail 35,"),
    (0, "mail 30, call 30, break 6, mail 30,"),
  )
  expect planned(mail_and([call(30, 60)], get_ready: get_ready)).starts_with(expected)
}

test "those minutes are logged as the appointment's, and neither earn nor pay rest" {
  day = mail_and([call(30, 60)]).advanced(60)
  expect logged(day) == "mail 25, call 35" and day.pace().rest_owed(day.agenda.rhythm) == 5
  expect day.log.totals() == Totals { tasks: 25, breaks: 0, appointments: 35, interruptions: 0 }
}

test "she can't pick a task or go back to work while she's getting ready" {
  now = each(25, 27, 29)
  var day = mail_and([call(30, 60)])
  expect day.advanced(24).can_pick(0) and not day.advanced(now).can_pick(0)
  for command in [:pick(0), Command.resume] { day.apply(command, now) }
  expect logged(day.advanced(61)) == "mail 25, call 35, break 1"
}

test "concentration goes on in the tail end of its gap, until she gets ready" {
  day = getting_ready(15, started_day(510, [deep("report", 150)], [call(90, 120)]))
  expect planned(day)
    .starts_with("report 50, break 10, report 15, get ready 15, call 30, break 3, report 50,")
}

test "rest needs no getting ready, and nor does the day's end or a canceled appointment" {
  expect planned(mail_and([lunch(30, 60)])).starts_with("mail 30, call 30, mail 30,")
  expect planned(mail_and([], end: 30)) == "mail 30"
  expect planned(mail_and([call(30, 60).ended_at(30)], end: 40)) == "mail 40"
}

test "an appointment at the day's end or just after it still needs getting ready" {
  (start, expected) =
    each((30, "mail 25, get ready 5"), (34, "mail 29, get ready 1"), (35, "mail 30"))
  expect planned(mail_and([call(start, 60)], end: 30)) == expected
}

test "one in the day's first minutes has those that there are" {
  expect planned(mail_and([call(2, 30)], end: 30)) == "get ready 2, call 28"
}

test "a new value applies from when she saves it" {
  var day = mail_and([call(30, 60)], get_ready: 0)
  save(edit day, 5, 27)
  expect logged(day) == "mail 27" and planned(day).starts_with("get ready 3, call 30, break 6,")
  save(edit day, 0, 29)
  expect logged(day.advanced(60)) == "mail 27, call 2, break 1, call 30"
}

test "one that she saves while the day is finished doesn't reach back when she reopens it" {
  (before, after, expected) = each(
    (0, 5, "mail 10, break 20, call 30, break 25, call 10"),
    (5, 0, "mail 10, break 15, call 35, break 30, call 5"),
  )
  var day = mail_and([call(30, 60), call(90, 120)], get_ready: before)
  day.apply(:finish, 10)
  save(edit day, after, 70)
  day.apply(:reopen, 95)
  expect logged(day) == expected
}

test "an interruption ends when she gets ready, and its warm-up waits" {
  var day = mail_and([call(30, 60)])
  day.apply(:interrupt, 10)
  day.advance(60)
  expect logged(day) == "mail 10, interruption 15, call 35"
  expect planned(day).starts_with("break 2, warm-up 5,")
}

test "a break stops when she gets ready, even one that she has put off" {
  var day = mail_and([call(60, 90)])
  expect planned(day).starts_with("mail 50, break 5, get ready 5, call 30, break 5, mail 10,")
  day.apply(:resume, 50)
  expect planned(day).starts_with("mail 5, get ready 5, call 30, break 11, mail 5,")
}

test "getting ready is no part of the minimum gap, or of a task's ten minutes" {
  (task, start, expected) = each(
    (deep("report", 60), 50, "report 45, get ready 5"),
    (deep("report", 60), 49, "free 44, get ready 5"),
    (small("mail", 60), 15, "mail 10, get ready 5"),
    (small("mail", 60), 14, "free 9, get ready 5"),
  )
  expect planned(getting_ready(5, started_day(start, [task], [call(start, 90)]))) == expected
}

test "the look ahead allows for getting ready" {
  (get_ready, expected) = each((0, "report 50, break 10, invoice 20,"), (5, "invoice 20, report"))
  day = started_day(510, [deep("report", 150), due_by(120, small("invoice", 20))], [call(80, 120)])
  expect planned(getting_ready(get_ready, day)).starts_with(expected)
}

test "an appointment that's on keeps its minutes, so she gets ready in those that are free" {
  (first, expected) = each(
    (call(30, 60), "mail 25, get ready 5, call 30, call 30"),
    (call(30, 58), "mail 25, get ready 5, call 28, get ready 2, call 30"),
    (call(30, 55).extended(5), "mail 25, get ready 5, call 30, call 30"),
    (lunch(30, 60), "mail 30, call 30, call 30"),
    (lunch(57, 59), "mail 50, break 5, get ready 2, call 2, get ready 1, call 30"),
  )
  expect planned(mail_and([first, call(60, 90)], end: 90)) == expected
}

test "of two that are near, she gets ready for the one that she'll be in first" {
  (other, id) = each((call(32, 40), 0), (call(29, 60), 1), (call(30, 40), 1), (call(30, 60), 0))
  day = mail_and([call(30, 60), other])
  expect day.plan().minutes[28] == :get_ready(id)
  expect day.advanced(30).log.minutes[28..] == List.filled(2, Activity.appointment(id))
}
