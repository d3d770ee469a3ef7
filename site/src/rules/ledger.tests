// README.md's account of rest and of gaps, worked out the plain way. It goes by the log and by its
// own record of her rhythms, and shares no code with the pace.
import ./day { Day }
import ./minutes { minutes_in_day }
import ./pace { Rhythm }
import ./timeline { Activity }

// The rhythm of each minute of the day.
pub type Ledger { rhythms: List<Rhythm> }

pub fn Ledger.new() -> Ledger {
  Ledger { rhythms: List.filled(minutes_in_day + 1, Rhythm {}) }
}

// This has to be called in each minute in which she may have saved a rhythm.
pub fn Ledger.note_rhythm(edit self, day: Day) {
  for minute in day.now()..=minutes_in_day { @rhythms[minute] = day.agenda.rhythm }
}

// Returns the rest that was owed as each logged or planned minute began, and after the last. A
// minute has as many parts as its rhythm has minutes of focus, and a part is rounded in her favor.
pub fn Ledger.parts_owed(self, day: Day, planned: [Activity] = []) -> List<Int> {
  var history: List<Int> = [0]
  for i, activity in day.log.minutes + planned {
    (rhythm, next) = (@rhythms[day.log.start + i], @rhythms[day.log.start + i + 1])
    is_lunch = activity is :appointment(id) and day.agenda.appointments[id].is_restful
    var owed = history[i]
    if activity.is_work() { owed += rhythm.rest }
    if activity == :rest or is_lunch { owed = max(0, owed - rhythm.focus) }
    history.push((owed * next.focus).ceil_div(rhythm.focus))
  }

  history
}

// Returns how long she can work before she's owed more than a whole break.
pub fn Ledger.minutes_until_due(self, day: Day) -> Int {
  rhythm = day.agenda.rhythm
  (rhythm.rest * rhythm.focus - @parts_owed(day)[day.log.minutes.size]) / rhythm.rest
}

// Returns when the gap began, for each minute of the log and then of these planned ones. One that
// hasn't begun yet would begin in that very minute.
pub fn Ledger.gap_starts(self, day: Day, planned: [Activity]) -> List<Int> {
  owed = @parts_owed(day, planned: planned)
  var starts = List<Int>(), begun: Int? = none, waited = 0
  for i, activity in day.log.minutes + planned {
    minute = day.log.start + i
    has_ended = day.agenda.listed_appointments().any(it => it.span.end == minute)
    if has_ended or day.was_interrupted_at(minute) { begun = none }
    starts.push(begun else minute)

    is_idle = activity is :rest | :free and owed[i] == 0
    waited = if is_idle { waited + 1 } else { 0 }
    if begun is none and (is_idle or activity.is_work()) { begun = minute }
    if waited >= 10 or activity is :appointment(_) | :get_ready(_) | :interruption { begun = none }
  }

  starts
}
