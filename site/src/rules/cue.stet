// What the timer tells her at this minute.
import ./calendar { Calendar, is_free }
import ./day { Day }
import ./minutes { Minute }
import ./timeline { Activity, Stretch, Timeline }

// She's `ready` once no rest is owed and there's work to start, and `free` if there's none.
pub type Phase = focus | warm_up | on_break | ready | free | get_ready | appointment | interrupted

pub data Cue {
  phase: Phase,
  activity: Activity,
  since: Minute,
  // This is none if it lasts until she says so.
  until: Minute?,
  next: Stretch?,
  // The plan that it goes by, which takes too long with many due tasks to be made twice.
  plan: Timeline,
}

pub fn Cue.of(day: Day) -> Cue? {
  // The timer never says that she's rested while rest is owed.
  claim if result is some(cue) and cue.phase == :ready {
    day.pace().rest_owed(day.agenda.rhythm) == 0
  }

  // A running day always has a cue, which names what this minute is for.
  claim (result is not none) == (day.is_running() and day.has_time_left())
  claim if result is some(cue) {
    cue.activity == day.activity() and (cue.phase is :focus | :warm_up) == cue.activity.is_work()
  }

  claim if result is some(cue) { cue.plan == day.plan() }

  // Once she's rested and a task fits, she's told so.
  claim if day.mode == :resting and day.has_work_to_do() { result?.phase == :ready }

  // The countdown of a focus period stops short of every appointment, of getting ready for one,
  // and of the day's end.
  claim if result is some(cue) and cue.activity.is_work() {
    cue.until is some(end)
      and day.now() < end <= day.agenda.ends_at
      and every minute in day.now()..end { day.agenda.calendar().is_clear(minute) }
  }

  // An appointment isn't said to be on until it has really begun. While she's getting ready for
  // one, the countdown is to its start.
  claim if result is some(cue) {
    is_booked = not is_free(day.agenda.appointments, day.now())
    (cue.phase == :appointment) == is_booked
      and (cue.phase == :get_ready) == (not is_booked and not day.is_clear_at(day.now()))
  }

  claim if result is some(cue) and cue.phase == :get_ready {
    cue.activity is :get_ready(id) and cue.until == day.agenda.appointments[id].span.start
  }

  if not day.is_running() { return none }

  activity = day.activity()
  plan = day.plan()
  planned = plan.stretches()
  first = try planned.first()
  proof work_is_clear(plan, first, day.agenda.calendar())

  phase = phase_of(activity, first.activity)
  is_open_ended = phase is :ready | :interrupted
  ahead = if is_open_ended { planned[..] } else { planned[1..] }
  Cue {
    phase,
    activity,
    since: start_of(activity, day),
    until: if is_open_ended { none } else { end_of(activity, first, day) },
    next: ahead.first_where(it => it.activity != :free),
    plan,
  }
}

proof fn work_is_clear(plan: Timeline, stretch: Stretch, calendar: Calendar) {
  require plan.start <= stretch.span.start and stretch.span.end <= plan.end()
  require every i, activity in plan.minutes {
    activity.keeps(calendar, plan.start + i)
      and (activity == stretch.activity or not stretch.span.has(plan.start + i))
  }

  claim if stretch.activity.is_work() {
    every minute in stretch.span.start..stretch.span.end { calendar.is_clear(minute) }
  }

  prove every minute in stretch.span.start..stretch.span.end {
    plan.minutes[minute - plan.start] == stretch.activity
  }
}

fn phase_of(activity: Activity, planned: Activity) -> Phase {
  match activity {
    :focus(_) => :focus
    :warm_up(_) => :warm_up
    :get_ready(_) => :get_ready
    :appointment(_) => :appointment
    :interruption => :interrupted
    :rest if planned == :rest => :on_break
    :rest if planned.is_work() => :ready
    :rest | :free => :free
  }
}

fn start_of(activity: Activity, day: Day) -> Minute {
  latest = day.log.stretches().last() else return day.now()
  if latest.activity != activity.as_logged() { return day.now() }

  // An appointment's row in the log includes getting ready, which had a countdown of its own.
  :appointment(id) = activity else return latest.span.start
  max(latest.span.start, day.agenda.appointments[id].span.start)
}

// Getting ready counts down to its appointment, even if lunch or the day's end cuts it short.
fn end_of(activity: Activity, planned: Stretch, day: Day) -> Minute {
  :get_ready(id) = activity else return planned.span.end
  day.agenda.appointments[id].span.start
}
