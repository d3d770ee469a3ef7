// Appointments, and the gaps between them.
import json { Json }
import ./edits { merged }
import ./minutes { Minute, Span, minutes_in_day }
import ./timeline { Activity }

pub type AppointmentId = Size

// How many minutes she stops work before an appointment.
pub type GetReadyLength = Int where 0 <= it <= 15, "Enter from 0 to 15 minutes."

pub data Appointment {
  key id: AppointmentId = 0,
  title: Text,
  span: Span,
  // Lunch or a walk is time away from the desk, so it counts toward rest.
  is_restful: Bool = false,
  // Its usual time, if it happens every day. That stays the same when today's runs short or long.
  daily: Span? = none,
  is_canceled: Bool = false,
  // When it was meant to end, if she has added minutes to it.
  added_from: Minute? = none,
}

pub Appointment is Json

pub fn Appointment.occupies(self, minute: Int) -> Bool { not @is_canceled and @span.has(minute) }

fn Appointment.stops_work_at(self, get_ready: GetReadyLength) -> Int {
  if @is_restful { @span.start } else { @span.start - get_ready }
}

// This is one of the minutes just before it, and it needs getting ready for.
pub spec fn Appointment.is_near(self, get_ready: GetReadyLength, minute: Int) -> Bool {
  not @is_canceled and not @is_restful and 1 <= @span.start - minute <= get_ready
}

// One that's over in its first minute never happened.
pub fn Appointment.ended_at(self, end: Minute) -> Appointment {
  // Running short or long changes just today's time.
  claim result == Appointment { ..self, span: result.span, is_canceled: result.is_canceled }
  claim every minute: Minute {
    result.occupies(minute) == (not @is_canceled and @span.start <= minute < end)
  }

  if end <= @span.start { return Appointment { ..self, is_canceled: true } }
  Appointment { ..self, span: Span { start: @span.start, end } }
}

// Its end, without the minutes that she has added.
fn Appointment.booked_end(self) -> Minute {
  if @added_from is some(end) and @span.start < end < @span.end { end } else { @span.end }
}

pub fn Appointment.extended(self, minutes: Minute) -> Appointment {
  claim result.booked_end() == @booked_end() and result.daily == @daily

  Appointment { ..@ended_at(min(@span.end + minutes, minutes_in_day)), added_from: @booked_end() }
}

// Whether it began during another's added minutes, which haven't run out.
fn Appointment.is_held_up(self, appointments: [Appointment], minute: Minute) -> Bool {
  appointments.any(it => it.occupies(minute) and it.booked_end() <= @span.start)
}

fn Appointment.is_daily(self) -> Bool { @daily is not none }

// Removing it takes it off today, and off every later day.
pub fn Appointment.removed(self) -> Appointment {
  claim result.is_removed()

  Appointment { ..self, is_canceled: true, daily: none }
}

// A daily one that was over in its first minute is canceled too, but only for today.
fn Appointment.is_removed(self) -> Bool { @is_canceled and not @is_daily() }

// Returns the appointment with the changes that she has made in its dialog, which only shows
// today's time.
pub fn Appointment.edited(self, opened: Appointment, entered: Appointment) -> Appointment {
  claim result.id == @id and result.is_canceled == @is_canceled
  claim result.is_removed() or not @is_removed()
  claim result.title == if entered.title == opened.title { @title } else { entered.title }
  claim result.is_restful
    == if entered.is_restful == opened.is_restful { @is_restful } else { entered.is_restful }

  // Once she changes its times, none of its minutes count as added.
  claim result.span == if entered.span == opened.span { @span } else { entered.span }
  claim result.added_from == if entered.span == opened.span { @added_from } else { none }

  // Its usual time only changes if she changes the time, or whether it's daily.
  claim if entered.is_daily() == opened.is_daily() {
    result.is_daily() == @is_daily()
  } else {
    @is_removed() or result.is_daily() == entered.is_daily()
  }

  claim if result.daily is some(usual) {
    if entered.span == opened.span and @is_daily() { usual == @daily } else { usual == result.span }
  }

  keeps_time = entered.span == opened.span
  span = merged(@span, opened.span, entered.span)
  usual = if keeps_time { @daily else span } else { span }
  is_daily = merged(@is_daily(), opened.is_daily(), entered.is_daily()) and not @is_removed()
  Appointment {
    ..self,
    title: merged(@title, opened.title, entered.title),
    span,
    is_restful: merged(@is_restful, opened.is_restful, entered.is_restful),
    daily: if is_daily { usual } else { none },
    added_from: if keeps_time { @added_from } else { none },
  }
}

// Where appointments overlap, the one that began last has the minute, so that a short one inside a
// long one still shows. But one that begins during another's added minutes is held up by them. Of
// two that begin together, the one that was booked to end first has it.
pub fn appointment_at(appointments: [Appointment], minute: Minute) -> Appointment? {
  claim (result is none) == is_free(appointments, minute)
  claim if result is some(found) { appointments.has(found) and found.occupies(minute) }
  claim if result is some(found) { not found.is_held_up(appointments, minute) }

  current = appointments.filter(it => it.occupies(minute))

  // The one that began first has none to hold it up.
  prove if current.min_by(it => it.span.start) is some(first) {
    not first.is_held_up(appointments, minute)
  }

  current.max_by(it => (not it.is_held_up(appointments, minute), it.span.start, -it.booked_end()))
}

// Adding minutes to the appointment that she's in never changes which one that is.
pub proof fn adding_minutes_keeps_her_there(
  before: [Appointment],
  after: [Appointment],
  meeting: Appointment,
  added: Minute,
  now: Minute,
) {
  require appointment_at(before, now) == meeting and after.size == before.size
  require every i, it in before {
    it.id == i and after[i] == if i == meeting.id { it.extended(added) } else { it }
  }

  claim appointment_at(after, now) == meeting.extended(added)
}

// A minute that she adds to the meeting that she's in goes to it, unless another appointment began
// later, during the meeting itself, and is still on.
pub proof fn added_minutes_go_to_the_meeting(
  appointments: [Appointment],
  meeting: Appointment,
  added: Minute,
  now: Minute,
  minute: Minute,
) {
  spec longer = meeting.extended(added)

  require appointment_at(appointments, now) == longer
  require now <= minute
    and meeting.booked_end() <= minute < min(meeting.span.end + added, minutes_in_day)
  require every it in appointments {
    it == longer
      or not (it.occupies(minute) and meeting.span.start < it.span.start < meeting.booked_end())
  }

  claim appointment_at(appointments, minute) == longer

  prove longer.occupies(minute) and not longer.is_held_up(appointments, minute)
}

pub spec fn is_free(appointments: [Appointment], minute: Int) -> Bool {
  every it in appointments {
    it.is_canceled or minute < it.span.start or it.span.end <= minute
  }
}

// Returns when an appointment last ended, up to this minute, or 0 if none has.
pub fn latest_end(appointments: [Appointment], minute: Minute) -> Minute {
  claim result <= minute
  claim result == 0 or any it in appointments { not it.is_canceled and it.span.end == result }
  claim every it in appointments { it.is_canceled or not (result < it.span.end <= minute) }

  var latest: Minute = 0
  for it in appointments {
    if not it.is_canceled and it.span.end <= minute { latest = max(latest, it.span.end) }
  }

  latest
}

// All that keeps her from work: her appointments, and the time to get ready for each.
pub data Calendar { appointments: [Appointment], get_ready: GetReadyLength }

// She's neither in an appointment nor getting ready for one.
pub spec fn Calendar.is_clear(self, minute: Int) -> Bool {
  is_free(@appointments, minute)
    and every it in @appointments { not it.is_near(@get_ready, minute) }
}

// Returns the next appointment that it's time to get ready for. Of two that begin together, it's
// the one that will have their first minute.
fn Calendar.appointment_near(self, minute: Minute) -> Appointment? {
  claim if result is some(found) {
    @appointments.has(found) and found.is_near(@get_ready, minute)
  }

  claim every it in @appointments {
    if it.is_near(@get_ready, minute) {
      result is some(found) and found.span.start <= it.span.start
    }
  }

  @appointments
    .filter(it => not it.is_canceled and it.stops_work_at(@get_ready) <= minute < it.span.start)
    .min_by(it => (it.span.start, it.booked_end()))
}

// Returns the appointment that she's in, or else the getting ready for one, or none if she can
// work.
pub fn Calendar.activity_at(self, minute: Minute) -> Activity? {
  claim (result is none) == @is_clear(minute)
  claim if result is some(activity) { activity.keeps(self, minute) }

  if appointment_at(@appointments, minute) is some(found) { return :appointment(found.id) }
  :get_ready((try @appointment_near(minute)).id)
}

// Returns the gap that a clear minute is in: all the time around it, within `hours`, that isn't
// broken by an appointment or by getting ready for one.
pub fn Calendar.gap_around(self, hours: Span, minute: Int) -> Span {
  require hours.has(minute)
  claim hours.start <= result.start <= minute < result.end <= hours.end
  claim if @is_clear(minute) {
    every other in result.start..result.end { @is_clear(other) }
  }

  claim result.start == hours.start or not is_free(@appointments, result.start - 1)
  claim result.end == hours.end or not @is_clear(result.end)

  var start = hours.start, end = hours.end
  for appointment in @appointments {
    if appointment.is_canceled { continue }
    if appointment.span.end <= minute { start = max(start, appointment.span.end) }
    stop = appointment.stops_work_at(@get_ready)
    if stop > minute { end = min(end, stop) }
  }

  Span { start, end }
}

// With Get ready at 0, no minute is for getting ready, and a gap runs right up to an appointment.
pub proof fn zero_takes_no_time(appointments: [Appointment], hours: Span, minute: Minute) {
  spec calendar = Calendar { appointments, get_ready: 0 }
  claim calendar.appointment_near(minute) is none
  claim calendar.is_clear(minute) == is_free(appointments, minute)
  claim if hours.has(minute) {
    end = calendar.gap_around(hours, minute).end
    end == hours.end or not is_free(appointments, end)
  }
}
