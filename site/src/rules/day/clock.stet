// Follows the clock: what this minute is for, and logging each one as it goes by.
part of day

// An appointment is logged for the minutes when it's on and when she's getting ready for it, and
// for no others.
pub spec fn Day.keeps_appointments(self, minute: Int, logged: Activity) -> Bool {
  calendar = @calendar_at(minute)
  logged.keeps(calendar, minute)
    or (logged is :appointment(id) and Activity.get_ready(id).keeps(calendar, minute))
}

// When the timer will stop the task that she's on, if she says no more.
pub spec fn Day.period_end(self) -> Int {
  if @has_time_left() { @planner().period_end(@now(), @pace()) } else { @now() }
}

// Whether this period has ten minutes left for a task, or else enough to finish it.
pub spec fn Day.is_worth_beginning(self, id: TaskId) -> Bool {
  task = @agenda.tasks.get(id) else return false
  @period_end() - @now()
    >= min(promised.shortest_period, @pace().warm_up_left + @minutes_left(task))
}

// Returns what this minute is for, unless she says otherwise before it ends.
pub fn Day.activity(self) -> Activity {
  claim @allows(@now(), result) and @agenda.can_log(result.as_logged())
  claim if result.is_work() { @mode == :working }
  claim result.keeps(@calendar_at(@now()), @now())
  claim (result == :interruption) == (@mode == :interrupted and @is_clear_at(@now()))

  // Getting ready is neither work nor rest.
  claim not (result.is_work() and @would_be_rushed(@now()))
  claim if is_free(@agenda.appointments, @now()) and not @is_clear_at(@now()) {
    not is_time_away(result.as_logged(), @agenda.appointments)
  }

  // The timer is never idle while she's at work and one of her tasks fits, unless a break is due.
  claim if @mode == :working and @has_work_to_do() { result.is_work() }

  // Straight after an interruption, even one of a few seconds, any work is a warm-up.
  claim if @was_interrupted_at(@now()) or @log.minutes.last() == :interruption {
    result is not :focus(_)
  }

  // It doesn't begin a task for too short a time.
  claim if result.task_id() is some(id) { @pace().is_on(id) or @is_worth_beginning(id) }

  if @calendar_at(@now()).activity_at(@now()) is some(booked) { return booked }
  if @mode == :interrupted { return :interruption }
  if @mode != :working or not @has_time_left() { return :rest }

  proof work_is_planned(self)
  decided = @planner().decide(@now(), @progress())
  if decided.is_work() { decided } else { :rest }
}

// If she says no more, an interruption lasts until an appointment or getting ready for one begins,
// or her day ends.
pub spec fn Day.is_interrupted_through(self, minute: Int) -> Bool {
  @mode == :interrupted
    and minute < @agenda.ends_at
    and every other in @now()..=minute { @is_clear_at(other) }
}

// What a minute that's still to come may be logged as, if she says no more before it ends.
pub spec fn Day.may_log(self, minute: Int, activity: Activity) -> Bool {
  @allows(minute, activity)
    and @keeps_appointments(minute, activity)
    and (activity == :interruption) == @is_interrupted_through(minute)
    and (not activity.is_work() or @mode == :working)
}

// Logs the minutes that have gone by. A clock that's set back changes nothing.
pub fn Day.advance(edit self, now: Minute) {
  claim identical(@agenda, old @agenda) and identical(@past_rhythms, old @past_rhythms)
  claim identical(@interruptions, old @interruptions)

  // Time alone never starts a day, picks a task or puts a break off, and only ends a day on time.
  claim if old @mode == :planning {
    identical(self, Day { ..old self, log: Timeline { start: now } })
  }

  claim if old @mode == :finished { identical(self, old self) }
  claim if old @is_running() {
    @mode != :planning and @is_running() == (@now() < @agenda.ends_at)
  }

  claim @mode == old @mode or @mode == :finished or (@mode == :resting and @now() > old @now())
  claim @picked is none or @picked == old @picked
  claim @wanted is none or @wanted == old @wanted
  claim @no_break_before == 0 or @no_break_before == old @no_break_before

  // The log gets one entry for each minute that has elapsed, until the day ends.
  claim if old @is_running() {
    @log.start == old @log.start and @now() == max(old @now(), min(now, @agenda.ends_at))
  }

  claim if old @mode != :planning {
    every i, was in old @log.minutes { @log.minutes.get(i) == was }
  }

  // Each new minute keeps the rules for a plan, however many are logged at once.
  claim every i in old @log.minutes.size..@log.minutes.size {
    (old self).may_log(@log.start + i, @log.minutes[i])
  }

  // Whatever those rules say, no work takes the time that she needs to get ready.
  claim every i in old @log.minutes.size..@log.minutes.size {
    not (@log.minutes[i].is_work() and @would_be_rushed(@log.start + i))
  }

  // She stays on her task until its period ends, whatever its estimate, and no work follows that.
  claim if old @is_consistent() {
    @is_consistent() and every i in old @log.minutes.size..@log.minutes.size {
      @log.minutes[i].task_id()
        == if @log.start + i < old @period_end() { old @activity().task_id() } else { none }
    }
  }

  if @mode == :planning { @log = Timeline { start: now } }
  if not @is_running() { return }

  spec task = old @activity().task_id()
  spec end = old @period_end()
  while @now() < min(now, @agenda.ends_at) {
    invariant if @mode == :working { old @mode == :working }
    invariant (@mode == :interrupted)
      == (old @mode == :interrupted
        and every minute in old @now()..@now() { (old self).is_clear_at(minute) })

    // A gap's start only moves later, so what it allows now was allowed when she last pressed.
    invariant if @has_time_left() { @hours().start >= old @hours().start }

    invariant if old @is_consistent() {
      @is_consistent() and (identical(self, old self) or @is_in_period(task, end))
    }

    spec before = self
    prove before.hours().start >= old @hours().start
    prove before.rhythm_at(before.now()) == (old self).rhythm_at(before.now())
    prove before.is_clear_at(before.now()) == (old self).is_clear_at(before.now())
    @log_minute()
    proof replay_goes_on(before, self)
    proof period_goes_on(before, self, task, end)
  }

  if not @has_time_left() { @mode = :finished }
}

// Returns the day as it stands at `now`.
pub fn Day.advanced(take self, now: Minute) -> Day {
  @advance(now)
  self
}

fn Day.log_minute(edit self) {
  require @has_time_left()
  claim is_a_minute_later(old self, self)

  activity = @activity().as_logged()
  @log.minutes.push(activity)
  @picked = none
  if activity.is_work() or activity is :appointment(_) { @wanted = none }

  // Work never starts again by itself, since she may not be at her desk.
  if not activity.is_work() and activity != :interruption { @switch_to(:resting) }
}
