// Replays the log to find how she's doing, and where her gap began.
part of day

// Takes in what the log may not show: a new rhythm, an interruption of a few seconds, or a new gap.
fn Day.begin_minute(self, edit pace: Pace, minute: Minute, rhythm: Rhythm, opened_at: Minute) {
  require pace.strain <= most_strain
  claim pace.rest_owed(rhythm) == (old pace).rest_owed(@rhythm_at(minute - 1))

  pace.change_rhythm(@rhythm_at(minute - 1), rhythm)
  if @was_interrupted_at(minute) { pace.interrupt(@rhythm_when_interrupted(minute)) }
  if minute == opened_at { pace.undisturbed = 0 }
}

// Returns the pace that the log and her interruptions lead to, each by the rhythm of its time.
fn Day.replay(self) -> Pace {
  claim never panics
  claim terminates
  claim result.is_possible_at(@now())
  claim if result.idle >= promised.long_absence { result.undisturbed == 0 }
  claim if @was_interrupted_at(@now()) or @log.minutes.last() == :interruption {
    result.warm_up_left > 0
  }

  claim every i, activity in @log.minutes {
    if activity == :interruption { i < @log.minutes.size - result.undisturbed }
  }

  claim if latest_end(@agenda.appointments, @now()) == @now() { result.undisturbed == 0 }

  // An appointment opens a gap even if it isn't in the log, as when she enters it afterward.
  opened_at = latest_end(@agenda.appointments, @now())
  var pace = Pace {}
  for i, activity in @log.minutes {
    invariant pace.undisturbed <= i and @may_begin_gap(i - pace.undisturbed)
    invariant every minute in @log.start + i - pace.undisturbed + 1..@log.start + i {
      not @was_interrupted_at(minute)
    }

    invariant pace.rest_owed(@rhythm_at(@log.start + i - 1)) <= most_rest_earned * i
    invariant 0 <= pace.idle <= i and (pace.idle < promised.long_absence or pace.undisturbed == 0)
    invariant if i > 0 and @log.minutes[i - 1] == :interruption { pace.warm_up_left > 0 }
    invariant every j in i - pace.undisturbed..i { @log.minutes[j] != :interruption }
    invariant every j in i - pace.idle..i { not @log.minutes[j].is_work() }

    rhythm = @rhythm_at(@log.start + i)
    @begin_minute(edit pace, @log.start + i, rhythm, opened_at)
    prove pace.strain <= most_strain
    pace.pass(activity, rhythm, @agenda.appointments)
  }

  @begin_minute(edit pace, @now(), @agenda.rhythm, opened_at)
  pace
}

pub fn Day.pace(self) -> Pace {
  claim never panics
  claim terminates
  claim result.undisturbed <= @log.minutes.size and result.is_possible_at(@now())

  // She only counts as being on a task if it had her latest minute, or she has just picked it.
  claim if result.last.task_id() is some(id) {
    result.is_on(id) and (@picked == id or @log.minutes.last()?.task_id() == id)
  }

  var pace = @replay()

  // What she has said during this minute isn't in the log yet.
  if @mode == :working and not pace.last.is_work() { pace.last = :free }
  if @wanted is some(id) and pace.thread != id { (pace.thread, pace.last) = (id, :free) }
  if @picked is some(id) { (pace.thread, pace.last) = (id, :focus(id)) }
  if @mode == :resting { pace.last = :rest }
  pace
}

// Whether a gap may begin after this many minutes of the log, since one has opened and she has
// done nothing but rest.
spec fn Day.may_begin_gap(self, count: Int) -> Bool {
  any opened in 0..=count {
    @may_open_gap(opened) and every i in opened..count { @log.minutes[i] == :rest }
  }
}

// Whether there's a reason for a gap to open after this many minutes of the log.
spec fn Day.may_open_gap(self, count: Int) -> Bool {
  minute = @log.start + count
  if count == 0 or @was_interrupted_at(minute) { return true }
  if not is_free(@agenda.appointments, minute - 1) { return true }
  @log.minutes[count - 1] is :appointment(_) | :interruption
    or (count >= promised.long_absence
      and every i in count - promised.long_absence..count { not @log.minutes[i].is_work() })
}

// Returns the hours that gaps are measured in. An interruption cuts a gap short as an appointment
// does, so they begin after the latest one, and after any break that was owed then.
pub fn Day.hours(self) -> Span {
  require @has_time_left()
  claim result.start == @now() - @pace().undisturbed
  claim @log.start <= result.start <= @now() and result.end == @agenda.ends_at
  claim every i, activity in @log.minutes {
    if activity == :interruption { @log.start + i < result.start }
  }

  // One that was too short to reach the log counts too, and so does a long absence.
  claim every minute in result.start + 1..=@now() { not @was_interrupted_at(minute) }
  claim if @pace().idle >= promised.long_absence { result.start == @now() }

  // Once a gap has begun, neither work nor a short break ever cuts it.
  claim @may_begin_gap(result.start - @log.start)

  Span { start: @now() - @pace().undisturbed, end: @agenda.ends_at }
}
