import ./calendar { Appointment }
import ./fixtures { call, getting_ready, small, started_day }

fn cue_at(now: Minute) -> (Phase, Int, Minute?)? {
  var day = started_day(200, [small("mail", 100)], [call(90, 120)])
  day.advance(now)
  Cue.of(day).map(cue => (cue.phase, cue.since, cue.until))
}

test "the cues lead through a focus period, its break and an appointment" {
  expect cue_at(49) is some((:focus, 0, some(50)))
  expect cue_at(50) is some((:on_break, 50, some(60)))
  expect cue_at(60) is some((:ready, 50, none))
  expect cue_at(85) is some((:free, 50, some(90)))
  expect cue_at(90) is some((:appointment, 90, some(120)))
  expect cue_at(200) is none
}

test "getting ready and its appointment each have their own countdown" {
  day = getting_ready(5, started_day(200, [small("mail", 60)], [call(30, 60)]))
  cues = [24, 25, 29, 30, 59].filter_map(now => Cue.of(day.advanced(now)))
  expect cues.map(cue => (cue.phase, cue.since, cue.until else 0)) == [
    (:focus, 0, 25), (:get_ready, 25, 30), (:get_ready, 25, 30), (:appointment, 30, 60),
    (:appointment, 30, 60),
  ]
}

test "getting ready counts down to its appointment, even past lunch or the day's end" {
  lunch = Appointment { ..call(27, 29), is_restful: true }
  day = each(
    started_day(200, [small("mail", 60)], [call(30, 60), lunch]),
    started_day(27, [small("mail", 60)], [call(30, 60)]),
  )
  expect Cue.of(getting_ready(5, day).advanced(26))?.until == 30
}
