import ./fixtures { call, getting_ready, lunch, small, started_day }

fn cue_at(now: Minute) -> (Phase, Int, Minute?)? {
  var day = started_day(200, [small("mail", 100)], [call(90, 120)])
  day.advance(now)
  Cue.of(day).map(cue => (cue.phase, cue.since, cue.until))
}

test "the cues lead through a focus period, its break and an appointment" {
  expect cue_at(49) is some((:focus, 0, some(50)))
  expect cue_at(50) is some((:on_break, 50, some(60)))
  expect cue_at(60) is some((:ready, 50, none))
  expect cue_at(85) is some((:free, 50, some(90)))
  expect cue_at(90) is some((:appointment, 90, some(120)))
  expect cue_at(200) is none
}

test "getting ready and its appointment each have their own countdown" {
  day = getting_ready(5, started_day(200, [small("mail", 60)], [call(30, 60)]))
  cues = [24, 25, 29, 30, 59].filter_map(now => Cue.of(day.advanced(now)))
  expect cues.map(cue => (cue.phase, cue.since, cue.until else 0)) == [
    (:focus, 0, 25), (:get_ready, 25, 30), (:get_ready, 25, 30), (:appointment, 30, 60),
    (:appointment, 30, 60),
  ]
}

test "getting ready counts down to its appointment, even past lunch or the day's end" {
  day = each(
    started_day(200, [small("mail", 60)], [call(30, 60), lunch(27, 29)]),
    started_day(27, [small("mail", 60)], [call(30, 60)]),
  )
  expect Cue.of(getting_ready(5, day).advanced(26))?.until == 30
}

// These ranges are small so that generated appointments often begin together.
type Start = Int where 0 <= it <= 3
type Length = Int where 1 <= it <= 12
type Pause = Int where 0 <= it <= 4
type Press = more_minutes | over

test "however she's booked, 5 more minutes leaves the timer on its appointment, for no less time" (
  booked: [(Start, Length)],
  presses: [(Pause, Press)],
) {
  var day =
    started_day(200, [], booked.map(((start, length)) => call(start * 3, start * 3 + length)))
  for (pause, press) in presses {
    day.advance(day.now() + pause)
    before = Cue.of(day) else return
    :appointment(id) = before.activity else continue
    meeting = day.agenda.appointments[id]
    changed = if press == :over { meeting.ended_at(day.now()) } else { meeting.extended(5) }
    day.apply(:change(:edit_appointment(changed)), day.now())
    if press == :over { continue }

    // It gets all five minutes if it had its last one, unless one that began during its booked time
    // is still on.
    end = before.until else panic("an appointment has an end")
    most = if end == meeting.span.end { min(end + 5, 200) } else { end }
    booked_end = meeting.added_from else meeting.span.end
    is_overlapped = day.agenda.appointments.any(
      it => it.occupies(end) and meeting.span.start < it.span.start < booked_end
    )
    least = if is_overlapped { end } else { most }
    expect Cue.of(day)?.activity == before.activity
    expect Cue.of(day)?.until is some(until) and least <= until <= most
  }
}

test "one that began during her meeting takes over once an earlier one stops holding it up" {
  var day = started_day(200, [], [call(3, 7), call(6, 10), call(9, 13)])
  for id, now in [3, 6] {
    day.apply(:change(:edit_appointment(day.agenda.appointments[id].extended(5))), now)
  }

  expect Cue.of(day)?.activity == :appointment(1) and Cue.of(day)?.until == 12
  expect day.advanced(12).activity() == :appointment(2)
}
