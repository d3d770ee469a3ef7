import ./minutes { Span }

const rhythm = Rhythm { focus: 50, rest: 10, warm_up: 5 }

const booked: List<Appointment> = [
  Appointment { id: 0, title: "Call", span: Span { start: 0, end: 1 } },
  Appointment { id: 1, title: "Lunch", span: Span { start: 1, end: 2 }, is_restful: true },
]

fn pace_after(stretches: [(Int, Activity)]) -> Pace {
  var pace = Pace {}
  for (length, activity) in stretches {
    for _ in 0..length { pace.pass(activity, rhythm, booked) }
  }

  pace
}

fn owed_after(stretches: [(Int, Activity)]) -> Int { pace_after(stretches).rest_owed(rhythm) }

test "work earns rest in proportion, and a part of a minute is rounded up" {
  expect [0, 1, 25, 26, 50].map(length => owed_after([(length, :focus(0))])) == [0, 1, 5, 6, 10]
}

test "a few minutes away pay off some rest, and put back the next break" {
  pace = pace_after([(40, :focus(0)), (3, :rest)])
  expect pace.rest_owed(rhythm) == 5
  expect pace.minutes_until_break(rhythm) == 25
}

test "a long rest doesn't pay for later work" {
  expect owed_after([(120, :rest), (50, :focus(0))]) == 10
}

test "lunch counts as rest, but a call or an interruption doesn't" {
  expect owed_after([(50, :focus(0)), (4, :appointment(1))]) == 6
  expect owed_after([(50, :focus(0)), (4, :appointment(0))]) == 10
  expect owed_after([(50, :focus(0)), (4, :interruption)]) == 10
}

test "only work pays off a warm-up, and another interruption starts it over" {
  expect pace_after([(1, :interruption), (20, :rest), (2, :warm_up(0))]).warm_up_left == 3
  expect pace_after([(1, :interruption), (2, :warm_up(0)), (1, :interruption)]).warm_up_left == 5
}

test "she keeps her place through a break that runs a little over, but not a long absence" {
  expect pace_after([(50, :focus(0)), (19, :rest)]).undisturbed == 69
  expect pace_after([(50, :focus(0)), (20, :rest)]).undisturbed == 0
}
