import ./fixtures { deep, due_by, small, started_day, ways_to_close }

fn forecasts(day: Day) -> List<Forecast?> {
  day.agenda.tasks.map(task => Forecast.of(task, day, day.plan()))
}

test "finishing exactly at the due time is in time, and at the day's end is still today" {
  (due, end, expected) =
    each((20, 20, Forecast.in_time(20)), (19, 20, :late(20, 1)), (100, 19, :unfinished))
  expect forecasts(started_day(end, [due_by(due, small("invoice", 20))], [])) == [some(expected)]
}

test "a warm-up delays the finish, and so does outlasting the estimate" {
  var day = started_day(100, [due_by(26, small("invoice", 20))], [])
  day.apply(:interrupt, 10)
  day.apply(:resume, 11)
  expect forecasts(day.advanced(25)) == [some(Forecast.in_time(26))]
  expect forecasts(day.advanced(26)) == [some(Forecast.late(36, 10))]
}

test "the earliest due of the tasks with a warning is named, and her list settles a tie" {
  tasks = [
    due_by(40, small("mail", 30)), due_by(40, deep("essay", 600)), due_by(30, small("bill", 20)),
  ]
  var day = started_day(300, tasks, [])
  expect first_at_risk(day, day.plan())?.title == "mail"
  day.apply(:change(each(ways_to_close(0))), 0)
  expect forecasts(day) == [none, some(Forecast.unfinished), some(Forecast.in_time(20))]
  expect first_at_risk(day, day.plan())?.title == "essay"
}
