// How she's doing: the rest that she's owed, and whether she has to warm up. A pace is never saved.
// It's worked out from the log, so a correction there changes everything that follows from it.
import json { Json }
import ./calendar { Appointment, GetReadyLength }
import ./edits { merged }
import ./minutes { Minute, minutes_in_day }
import ./promised
import ./timeline { Activity }
import ./todo { TaskId }

// Once she has stayed away this long with no rest owed, she has lost her place, and her gap starts
// again when she's back.
const long_absence = 10

pub type FocusLength = Int where 10 <= it <= 180, "Enter from 10 to 180 minutes."
pub type BreakLength = Int where 1 <= it <= 60, "Enter from 1 to 60 minutes."
pub type GapLength = Int where 5 <= it <= 480, "Enter from 5 to 480 minutes."
pub type WarmUpLength = Int where 1 <= it <= 30, "Enter from 1 to 30 minutes."

// The minutes of rest that one of work earns, with the shortest focus and the longest break.
pub const most_rest_earned = 6

// A whole day of such work, in the smallest parts of a minute. No day can lead to more.
pub const most_strain = most_rest_earned * minutes_in_day * 180

// Her choices, in minutes. Each `focus` of work earns one `rest`.
pub data Rhythm {
  focus: FocusLength = 50,
  rest: BreakLength = 10,
  minimum_gap: GapLength = 45,
  warm_up: WarmUpLength = 5,
  get_ready: GetReadyLength = 0,
}

pub Rhythm is Json

// Returns the rhythm with the changes that she has made in its dialog.
pub fn Rhythm.edited(self, opened: Rhythm, entered: Rhythm) -> Rhythm {
  claim result.focus == if entered.focus == opened.focus { @focus } else { entered.focus }
  claim result.rest == if entered.rest == opened.rest { @rest } else { entered.rest }
  claim result.minimum_gap
    == if entered.minimum_gap == opened.minimum_gap { @minimum_gap } else { entered.minimum_gap }
  claim result.warm_up == if entered.warm_up == opened.warm_up { @warm_up } else { entered.warm_up }
  claim result.get_ready
    == if entered.get_ready == opened.get_ready { @get_ready } else { entered.get_ready }

  Rhythm {
    focus: merged(@focus, opened.focus, entered.focus),
    rest: merged(@rest, opened.rest, entered.rest),
    minimum_gap: merged(@minimum_gap, opened.minimum_gap, entered.minimum_gap),
    warm_up: merged(@warm_up, opened.warm_up, entered.warm_up),
    get_ready: merged(@get_ready, opened.get_ready, entered.get_ready),
  }
}

pub data Pace {
  // The rest that's owed, times `Rhythm.focus`, so that no fraction of a minute is rounded away.
  strain: Size = 0,
  warm_up_left: Size = 0,
  // The task that she has in her head, which is the latest one since her last appointment.
  thread: TaskId? = none,
  last: Activity = :free,
  // The minutes in a row that she has waited, outside any appointment, with no rest owed.
  idle: Int = 0,
  // The minutes since the latest appointment, interruption or long absence, leaving out a break
  // that was owed then.
  undisturbed: Size = 0,
}

// Whether a day could have led to this pace by that minute. No count can overflow from there.
pub fn Pace.is_possible_at(self, minute: Minute) -> Bool {
  @strain <= most_rest_earned * 180 * minute and @idle <= minute and @undisturbed <= minute
}

pub fn Pace.rest_owed(self, rhythm: Rhythm) -> Int {
  // A part of a minute is rounded in her favor.
  claim (result - 1) * rhythm.focus < @strain <= result * rhythm.focus
  claim @strain <= result * 180

  @strain.ceil_div(rhythm.focus)
}

pub fn Pace.minutes_until_break(self, rhythm: Rhythm) -> Int {
  rhythm.focus - @strain.ceil_div(rhythm.rest)
}

// A break may come before a task that fits only if some rest is owed, and she's on a break already,
// has just left an appointment, or is within ten minutes and a warm-up of earning a whole one.
pub spec fn Pace.may_break(self, rhythm: Rhythm) -> Bool {
  is_nearly_due =
    @strain + (@warm_up_left + promised.shortest_period) * rhythm.rest > rhythm.focus * rhythm.rest
  @strain > 0 and (@last is :rest | :appointment(_) | :get_ready(_) or is_nearly_due)
}

pub spec fn Pace.is_on(self, id: TaskId) -> Bool { @last.task_id() == id and @thread == id }

// What a minute of work on a task leads to.
pub spec fn Pace.follows_work_on(self, id: TaskId, before: Pace, rhythm: Rhythm) -> Bool {
  @is_on(id)
    and @strain == before.strain + rhythm.rest
    and @warm_up_left == max(0, before.warm_up_left - 1)
    and @undisturbed == before.undisturbed + 1
}

// Strain is counted in parts of a minute, whose size depends on the rhythm.
pub fn Pace.change_rhythm(edit self, from: Rhythm, to: Rhythm) {
  require @strain <= most_strain
  claim never panics
  claim @rest_owed(to) == old @rest_owed(from)
  claim identical(self, Pace { ..old self, strain: @strain })
  claim if from.focus == to.focus { @strain == old @strain }

  if from.focus == to.focus { return }

  spec owed = @rest_owed(from)
  scaled = @strain * to.focus
  prove (owed - 1) * to.focus * from.focus < scaled <= owed * to.focus * from.focus
  @strain = scaled.ceil_div(from.focus)
}

pub fn Pace.interrupt(edit self, rhythm: Rhythm) {
  @warm_up_left = rhythm.warm_up
  @undisturbed = 0
  @last = :interruption
}

// She's away from the desk on a break, in free time, and at an appointment that she marked as rest.
pub spec fn is_time_away(activity: Activity, appointments: [Appointment]) -> Bool {
  activity is :rest | :free
    or any it in appointments { activity == :appointment(it.id) and it.is_restful }
}

// Lets one minute go by.
pub fn Pace.pass(edit self, activity: Activity, rhythm: Rhythm, appointments: [Appointment]) {
  // Work earns rest, and a minute away pays off a minute of it, though none can be saved up. A
  // meeting, getting ready for one or an interruption does neither.
  spec is_away = is_time_away(activity, appointments)
  claim if activity.is_work() { @strain == old @strain + rhythm.rest }
  claim if is_away { @strain == max(0, old @strain - rhythm.focus) }
  claim if not activity.is_work() and not is_away { @strain == old @strain }

  // An interruption costs a whole warm-up, and only work gets her through it, a minute at a time.
  claim if activity is :interruption { @warm_up_left == rhythm.warm_up }
  claim if activity.is_work() { @warm_up_left == max(0, old @warm_up_left - 1) }
  claim if activity is :rest | :free | :appointment(_) | :get_ready(_) {
    @warm_up_left == old @warm_up_left
  }

  // A gap ends at an appointment, an interruption, or the tenth minute of a wait with no rest owed.
  // The next doesn't begin until she has had the rest that she's owed, or starts work.
  spec is_break = activity is :rest | :free
  claim @idle == if is_break and old @strain == 0 { old @idle + 1 } else { 0 }
  spec is_disturbed = activity is :appointment(_) | :get_ready(_) | :interruption
  spec is_opening = is_break and old @undisturbed == 0 and old @rest_owed(rhythm) > 0
  claim @undisturbed
    == if is_disturbed or is_opening or @idle >= promised.long_absence {
      0
    } else {
      old @undisturbed + 1
    }

  // A task stays in her head through a break or an interruption, but not an appointment.
  claim @last == activity
  claim @thread == match activity {
    :focus(id) | :warm_up(id) => some(id)
    :appointment(_) | :get_ready(_) => none
    :rest | :free | :interruption => old @thread
  }

  is_on_break = activity is :rest | :free
  is_opening_break = is_on_break and @strain > 0 and @undisturbed == 0
  @idle = if is_on_break and @strain == 0 { @idle + 1 } else { 0 }
  @undisturbed = if is_opening_break or @idle >= long_absence { 0 } else { @undisturbed + 1 }
  @last = activity
  if is_restful(activity, appointments) { @strain = max(0, @strain - rhythm.focus) }

  match activity {
    :focus(id) | :warm_up(id) => {
      @strain += rhythm.rest
      @warm_up_left = max(0, @warm_up_left - 1)
      @thread = id
    }
    :appointment(_) | :get_ready(_) => (@thread, @undisturbed) = (none, 0)
    :interruption => @interrupt(rhythm)
    :rest | :free => {}
  }
}

// This is `pass` in a form that a claim can call.
pub fn Pace.after(
  take self,
  activity: Activity,
  rhythm: Rhythm,
  appointments: [Appointment],
) -> Pace {
  @pass(activity, rhythm, appointments)
  self
}

pub fn is_restful(activity: Activity, appointments: [Appointment]) -> Bool {
  match activity {
    :rest | :free => true
    :appointment(id) => appointments.any(it => it.id == id and it.is_restful)
    :focus(_) | :warm_up(_) | :get_ready(_) | :interruption => false
  }
}
