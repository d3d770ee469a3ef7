import ./fixtures { call, deep, describe, lunch, small }

fn outline(
  length: Minute,
  take tasks: List<Task>,
  appointments: List<Appointment>,
  pace: Pace = Pace {},
) -> Text {
  for id in 0..tasks.size { tasks[id].id = id }
  planner = Planner {
    tasks,
    appointments,
    hours: Span { start: 0, end: length },
    rhythm: Rhythm {},
  }

  progress = Progress { pace, minutes_left: Map.of(tasks, task => (task.id, task.estimate)) }
  describe(planner.plan(0, progress), tasks)
}

test "a day with no tasks has only its appointments" {
  expect outline(60, [], [call(20, 30)]) == "free 20, call 10, free 30"
}

test "a long task is cut into focus periods, each with the break that it earns" {
  expect outline(180, [deep("essay", 120)], [])
    == "essay 50, break 10, essay 50, break 10, essay 20, break 4, free 36"
}

test "a focus period stops at an appointment, and its break is taken afterward" {
  expect outline(100, [small("mail", 50)], [call(30, 60)])
    == "mail 30, call 30, break 6, mail 20, break 4, free 10"
}

test "lunch takes the place of the break" {
  expect outline(80, [small("mail", 50)], [lunch(30, 60)]) == "mail 30, call 30, mail 20"
}

test "a gap of just the minimum takes concentration, and one a minute shorter doesn't" {
  expect outline(60, [deep("essay", 45)], [call(45, 60)]) == "essay 45, call 15"
  expect outline(60, [deep("essay", 5)], [call(44, 60)]) == "free 44, call 16"
}

test "a long gap is saved for concentration, even if a small task is listed first" {
  expect outline(100, [small("mail", 15), deep("essay", 50)], [call(60, 80)])
    == "essay 50, break 10, call 20, mail 15, break 3, free 2"
}

test "a scrap goes to the first small task that fits in it whole" {
  expect outline(30, [deep("essay", 10), small("mail", 40), small("bill", 15)], [call(15, 30)])
    == "bill 15, call 15"
}

test "a scrap of under ten minutes is only used to finish something" {
  expect outline(20, [small("mail", 40)], [call(9, 20)]) == "free 9, call 11"
  expect outline(20, [small("mail", 40)], [call(10, 20)]) == "mail 10, call 10"
  expect outline(20, [small("mail", 9)], [call(9, 20)]) == "mail 9, call 11"
}

test "a concentration task only begins in the tail end of a gap if it can be finished there" {
  expect outline(50, [deep("essay", 30), deep("proof", 20)], []) == "essay 30, proof 20"
  expect outline(50, [deep("essay", 30), deep("proof", 60), small("mail", 20)], [])
    == "essay 30, mail 20"
}

test "a break that's nearly due comes before a new task" {
  expect outline(84, [small("mail", 45), small("bill", 30)], []) == "mail 45, break 9, bill 30"
}

test "a warm-up comes first, and takes nothing off the task" {
  expect outline(30, [small("mail", 20)], [], pace: Pace { warm_up_left: 5 })
    == "warm-up 5, mail 20, break 5"
}
