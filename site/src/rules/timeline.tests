const morning = Timeline {
  start: 10,
  minutes: [:focus(0), :focus(0), :focus(1), :interruption, :warm_up(1), :rest, :rest],
}

fn outline(timeline: Timeline) -> List<(Int, Int, Activity)> {
  timeline.stretches().map(it => (it.span.start, it.span.end, it.activity))
}

test "minutes of one activity are joined, but those of two tasks aren't" {
  expect outline(morning) == [
    (10, 12, :focus(0)), (12, 13, :focus(1)), (13, 14, :interruption), (14, 15, :warm_up(1)),
    (15, 17, :rest),
  ]
  expect outline(Timeline {}).is_empty()
}

test "a warm-up counts as time on a task" {
  expect morning.totals() == Totals { tasks: 4, breaks: 2, appointments: 0, interruptions: 1 }
}

test "reassigning can't make a timeline longer" {
  var corrected = copy morning
  corrected.reassign(Span { start: 11, end: 99 }, :rest)
  expect outline(corrected) == [(10, 11, :focus(0)), (11, 17, :rest)]
}
