import ./day { Day }
import ./fixtures { call, deep, due_by, not_before, planned, small, started_day, ways_to_close }

fn report_and(others: List<Task>) -> Day { started_day(510, [deep("report", 150)] + others, []) }

fn invoice(due: Minute) -> Task { due_by(due, small("invoice", 20)) }

test "a due task waits for as long as it would still be 15 minutes early" {
  (due, expected) = each(
    (120, "report 50, break 10, invoice 20, report 30,"),
    (95, "report 50, break 10, invoice 20, report 30,"),
    (94, "invoice 20, report 30,"),
    (480, "report 50, break 10, report 50, break 10, report 50, break 10, invoice 20,"),
  )
  expect planned(report_and([invoice(due)])).starts_with(expected)
}

test "after an interruption she goes back to her task, unless a due one can't wait" {
  (back, expected) = each(
    (30, "warm-up 5, report 25, break 10, invoice 20,"),
    (70, "warm-up 5, invoice 20, break 9, report 50,"),
  )
  var day = report_and([invoice(120)])
  day.apply(:interrupt, 20)
  day.apply(:resume, back)
  expect planned(day).starts_with(expected)
}

test "the earliest due time goes first, even one that has passed, and her list settles a tie" {
  (due, expected) =
    each((45, "mail 30, invoice 20,"), (0, "mail 30, invoice 20,"), (60, "invoice 20, mail 30,"))
  expect planned(report_and([invoice(60), due_by(due, small("mail", 30))])).starts_with(expected)
}

test "a due time doesn't cut a period short, but she can" {
  var day = report_and([])
  day.apply(:change(:add_task(invoice(45))), 10)
  expect planned(day).starts_with("report 40, break 10, invoice 20,")
  day.apply(:pick(1), 10)
  expect planned(day).starts_with("invoice 20, report 20,")
}

test "a task that she picks has its period, however late that makes a due one" {
  var day = report_and([invoice(20)])
  day.apply(:pick(0), 5)
  expect planned(day).starts_with("report 45, break 10, invoice 15,")
}

test "working instead goes on with her period in a break's first minute, and looks ahead later" {
  (now, expected) = each((50, "report 10, break 12, invoice 20,"), (51, "invoice 10, break 11,"))
  var day = report_and([])
  day.apply(:change(:add_task(invoice(45))), 10)
  day.apply(:resume, now)
  expect planned(day).starts_with(expected)
}

test "a due task that needs concentration still needs her minimum gap" {
  day = started_day(90, [due_by(60, deep("report", 30)), small("invoice", 20)], [call(30, 60)])
  expect not day.can_pick(0)
  expect planned(started_day(510, day.agenda.tasks, [call(30, 60)]))
    .starts_with("invoice 20, break 4, free 6, call 30, report 30,")
}

test "it gets the tail end of a long gap, but only if it can't wait for the next" {
  (due, expected) = each(
    (144, "essay 30, report 20, call 10, break 10, report 40,"),
    (145, "essay 30, break 6, free 14, call 10, report 50, break 10, report 10,"),
  )
  tasks = [deep("essay", 30), not_before(1, due_by(due, deep("report", 60)))]
  expect planned(started_day(510, tasks, [call(50, 60)])).starts_with(expected)
}

test "a break that's too near to begin the earliest due task comes before any other" {
  tasks = [due_by(1, small("mail", 45)), invoice(2), due_by(3, small("bill", 5))]
  expect planned(started_day(84, tasks, [])) == "mail 45, break 9, invoice 20, bill 5, break 5"
}

test "a due task that can't be finished today hurries the others" {
  day = report_and([invoice(480), not_before(600, due_by(700, small("mail", 30)))])
  expect planned(day).starts_with("invoice 20, report 30,")
}

test "one that's done, removed or left for tomorrow hurries nothing" {
  var day = report_and([invoice(480), due_by(10, small("mail", 30))])
  day.apply(:change(each(ways_to_close(2))), 0)
  expect planned(day).starts_with("report 50, break 10, report 50,")
}
