import ./minutes { at }

fn hours(start: Int, end: Int) -> Span { Span { start: at(start, 0), end: at(end, 0) } }

// These are out of order, the call is inside the workshop, and the review is canceled.
const booked: List<Appointment> = [
  Appointment { title: "Call", span: hours(14, 15) },
  Appointment { title: "Workshop", span: hours(13, 16) },
  Appointment { title: "Review", span: hours(11, 12), is_canceled: true },
  Appointment { title: "Stand-up", span: hours(9, 10) },
]

fn gap_in(appointments: [Appointment], within: Span, minute: Minute) -> Span {
  Calendar { appointments, get_ready: 0 }.gap_around(within, minute)
}

test "an appointment has its first minute, and not the one at which it ends" {
  expect appointment_at(booked, at(8, 59)) is none
  expect appointment_at(booked, at(9, 0))?.title == "Stand-up"
  expect appointment_at(booked, at(10, 0)) is none
}

test "a short appointment inside a long one has its own minutes" {
  expect appointment_at(booked, at(14, 30))?.title == "Call"
  expect appointment_at(booked, at(15, 0))?.title == "Workshop"
}

test "a gap runs through a canceled appointment" {
  expect appointment_at(booked, at(11, 30)) is none
  expect gap_in(booked, hours(8, 17), at(10, 0)) == hours(10, 13)
}

test "the first and last gaps stop at the working hours" {
  expect gap_in(booked, hours(8, 17), at(8, 59)) == hours(8, 9)
  expect gap_in(booked, hours(8, 17), at(16, 0)) == hours(16, 17)
  expect gap_in([], hours(8, 17), at(12, 0)) == hours(8, 17)
}

// These ranges are small so that generated appointments run into each other.
type Start = Int where 0 <= it <= 40
type Length = Int where 1 <= it <= 20
type Presses = Int where 1 <= it <= 3

fn lasting(start: Start, length: Length) -> Appointment {
  Appointment { title: "", span: Span { start, end: start + length } }
}

test "what begins during added minutes is held up, and otherwise the latest to begin has its own" (
  start: Start,
  length: Length,
  presses: Presses,
  others: [(Start, Length)],
) {
  var meeting = lasting(start, length)
  for _ in 0..presses { meeting = meeting.extended(5) }
  added = Span { start: start + length, end: start + length + 5 * presses }
  all = others.map(it => lasting(it.0, it.1)) + [meeting]

  // Of those that begin together, the first is the one that was booked for the shortest time.
  booked_lengths = others.map(it => it.1) + [length]
  in_order =
    List.filled_by(all.size, i => i).sorted_by(i => (-all[i].span.start, booked_lengths[i]))
  for minute in 0..80 {
    var spans = in_order.map(i => all[i].span).filter(it => it.has(minute))
    if added.has(minute) { spans.retain(it => not added.has(it.start)) }
    expect appointment_at(all, minute)?.span == spans.first()
  }
}
