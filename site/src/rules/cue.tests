import ./fixtures { call, small, started_day }

fn cue_at(now: Minute) -> (Phase, Int, Minute?)? {
  var day = started_day(200, [small("mail", 100)], [call(90, 120)])
  day.advance(now)
  Cue.of(day).map(cue => (cue.phase, cue.since, cue.until))
}

test "the cues lead through a focus period, its break and an appointment" {
  expect cue_at(49) is some((:focus, 0, some(50)))
  expect cue_at(50) is some((:on_break, 50, some(60)))
  expect cue_at(60) is some((:ready, 50, none))
  expect cue_at(85) is some((:free, 50, some(90)))
  expect cue_at(90) is some((:appointment, 90, some(120)))
  expect cue_at(200) is none
}
