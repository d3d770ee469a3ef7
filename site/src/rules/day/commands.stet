// Carries out what she asks for.
part of day

// How many minutes are added to a day that has ended.
const overtime = 30

pub type Command =
  | change(Change)
  | start
  | resume
  | pick(TaskId)
  | step_away
  | interrupt
  | correct(Span, Activity)
  | finish
  | reopen

// What this command says that a minute really was, if it's a correction of that minute.
pub spec fn Command.correction_of(self, minute: Int, agenda: Agenda) -> Activity? {
  :correct(span, activity) = self else return none
  if span.start <= minute < span.end and agenda.can_log(activity) { activity } else { none }
}

pub spec fn Day.has_same_rest_and_warm_up(self, other: Day) -> Bool {
  @pace().rest_owed(@agenda.rhythm) == other.pace().rest_owed(other.agenda.rhythm)
    and @pace().warm_up_left == other.pace().warm_up_left
}

// Does what she asks at `now`. A command that doesn't suit the moment does nothing.
pub fn Day.apply(edit self, command: Command, now: Minute) {
  // Nothing that she does loses a minute, and only a correction changes whose it is.
  claim if old @mode != :planning {
    @mode != :planning and @log.start == old @log.start and @now() >= old @now()
  }

  claim if old @mode != :planning and command is not :correct(_, _) {
    every i, was in old @log.minutes { @log.minutes.get(i) == was }
  }

  // The log reaches `now` and goes no further, unless the day is over or the clock was set back.
  claim if old @mode == :planning { @log.start == now and @log.minutes.is_empty() }
  claim if old @mode != :planning { @now() <= max(old @now(), now) }
  claim if old @is_running() { @now() >= min(now, old @agenda.ends_at) }
  claim if @is_running() { @now() >= now }

  // A correction changes just its span. Any other new minute goes by what she had said before it.
  claim every i, activity in @log.minutes {
    if command.correction_of(@log.start + i, @agenda) is some(corrected) {
      activity == corrected
    } else if i < old @log.minutes.size {
      activity == old @log.minutes[i]
    } else {
      (old self).may_log(@log.start + i, activity)
    }
  }

  // What she says takes effect, and a day only stops when she finishes it or its time is up.
  spec is_under_way = old @is_running() and max(old @now(), now) < old @agenda.ends_at
  claim match command {
    :start => if old @mode == :planning and now < @agenda.ends_at { @mode == :working }
    :resume => if is_under_way { @mode == :working }
    :step_away => if is_under_way { @mode == :resting }
    :interrupt => if is_under_way { @mode == :interrupted }
    :finish => not @is_running()
    :reopen => if old @mode == :finished and max(old @now(), now) < minutes_in_day { @is_running() }
    :change(_) | :pick(_) | :correct(_, _) => if is_under_way {
      @is_running() == (@now() < @agenda.ends_at)
    }
  }

  claim match command {
    :change(change) => @agenda.follows_from(old @agenda, change)
    :reopen => @agenda.follows_from(old @agenda, :set_end(@agenda.ends_at))
    else => identical(@agenda, old @agenda)
  }

  // Each interruption is remembered, however short, until she gives its minute to something else.
  claim if command == :interrupt and is_under_way and old @mode != :interrupted {
    @was_interrupted_at(@now())
  }

  spec uncorrected = (old self).advanced(now).log
  claim every minute: Minute {
    if command != :interrupt or minute != @now() {
      is_taken_back = command.correction_of(minute, @agenda) is some(corrected)
        and uncorrected.differs_at(minute, corrected)
      @was_interrupted_at(minute) == ((old self).was_interrupted_at(minute) and not is_taken_back)
    }
  }

  // Saving a rhythm changes neither the rest that she's owed nor the warm-up that's due.
  claim if command is :change(:set_rhythm(_)) and old @is_consistent() {
    @has_same_rest_and_warm_up((old self).advanced(now))
  }

  // Only asking to work puts a break off, and then for ten minutes at most.
  claim if old @is_consistent() { @is_consistent() }
  claim command is :resume | :pick(_)
    or @no_break_before == 0
    or @no_break_before == old @no_break_before

  claim if @picked is some(id) {
    old @picked == id or command == :pick(id) or command == :resume
  }

  claim if @wanted is some(id) { old @wanted == id or command == :pick(id) }

  // The minutes up to now go by what she had said before this.
  @advance(now)
  spec before = self
  match command {
    :change(change) => @change(change, now)
    :start => if @mode == :planning and @has_time_left() {
      (@mode, @usual_end) = (:working, @agenda.ends_at)
    }
    :resume => if @is_running() { @resume() }
    :pick(id) => if @can_pick(id) { @pick(id) }
    :step_away => if @is_running() { @switch_to(:resting) }
    :interrupt => if @is_running() { @interrupt() }
    :correct(span, activity) => @correct(span, activity)
    :finish => if @is_running() { @switch_to(:finished) }
    :reopen => if @mode == :finished { @reopen(max(now, @now())) }
  }

  // A day that she has reopened has minutes to catch up on, and one whose end she has moved to now
  // or earlier is over.
  @advance(now)
  prove if command is :change(:set_rhythm(_)) and old @is_consistent() {
    keeps_past_rhythms(before, self)
  }

  proof rest_and_warm_up_stay(before, self)
}

fn Day.change(edit self, change: Change, now: Minute) {
  put_off_for = @put_off_for()

  // A finished day's log has stopped short of `now`, and goes on if she reopens it.
  if change is :set_rhythm(chosen) and chosen != @agenda.rhythm and @mode != :planning {
    @past_rhythms.push(PastRhythm { rhythm: @agenda.rhythm, until: max(now, @now()) })
  }

  @agenda.apply(change)
  @end_put_off_unless_still_for(put_off_for)
}

fn Day.switch_to(edit self, mode: Mode) {
  claim identical(self, Day { ..old self, mode, picked: none, no_break_before: 0 })

  @mode = mode
  @end_put_off()
}

// Saying so again while she's interrupted isn't a new interruption.
fn Day.interrupt(edit self) {
  if @mode != :interrupted { @note_interruption() }
  @switch_to(:interrupted)
}

// Asking to work may pick a task and put a break off for ten minutes, and changes nothing else.
spec fn Day.has_gone_to_work(self, before: Day) -> Bool {
  identical(self, Day {
    ..before,
    mode: :working,
    picked: @picked,
    wanted: @wanted,
    no_break_before: @no_break_before,
  })
    and (@no_break_before == before.no_break_before
      or @no_break_before == @now() + promised.put_off_length)
}

// Coming back from an interruption leads to a break if one is due. From anywhere else she's asking
// to work, so the break is put off.
fn Day.resume(edit self) {
  claim @has_gone_to_work(old self) and @wanted == old @wanted

  // She hasn't chosen the task that this picks for her, so a new one has to be worth beginning.
  claim if @picked is some(id) and old @picked != id and @log.minutes.last()?.task_id() != id {
    @is_worth_beginning(id)
  }

  if @mode != :interrupted and @has_break_come() { @work_instead() } else { @mode = :working }
}

pub fn Day.can_resume(self) -> Bool {
  var trial = copy self
  trial.apply(:resume, @now())
  trial.activity().is_work()
}

// She can overrule the planner's order, but not its rules. Each row of her list asks this, so it
// mustn't look ahead.
pub fn Day.can_pick(self, id: TaskId) -> Bool {
  claim result == (@is_running() and @allows(@now(), :focus(id)))

  task = @agenda.tasks.get(id) else return false
  if not (@is_running() and @has_time_left() and task.status == :open) { return false }

  calendar = @agenda.calendar()
  if calendar.activity_at(@now()) is not none { return false }

  gap = calendar.gap_around(@hours(), @now())
  task.is_allowed(@now(), gap, @agenda.rhythm.minimum_gap)
}

fn Day.pick(edit self, id: TaskId) {
  claim @has_gone_to_work(old self) and @picked == id and @wanted == id

  if @has_break_come() { @put_off_break() }
  (@mode, @picked, @wanted) = (:working, id, id)
}

fn Day.correct(edit self, span: Span, activity: Activity) {
  claim every minute: Minute {
    is_changed =
      span.has(minute) and @agenda.can_log(activity) and (old @log).differs_at(minute, activity)
    @was_interrupted_at(minute) == ((old self).was_interrupted_at(minute) and not is_changed)
  }

  if not @agenda.can_log(activity) { return }

  put_off_for = @put_off_for()
  @take_back_interruptions(span, activity)
  @log.reassign(span, activity)
  @end_put_off_unless_still_for(put_off_for)
}

// Concentration gets a whole gap on top of the overtime, or of her break if that's longer, so it
// fits even if she's slow to start.
fn Day.reopen(edit self, now: Minute) {
  claim identical(self, Day {
    ..old self,
    agenda: @agenda,
    mode: :resting,
    picked: none,
    no_break_before: 0,
    past_rhythms: @past_rhythms,
  })

  claim @agenda.follows_from(old @agenda, :set_end(@agenda.ends_at))
  claim identical(@agenda.appointments, old @agenda.appointments)
  claim @agenda.ends_at >= min(now + 1, minutes_in_day)
  claim every it in @past_rhythms { it.until <= now }
  claim every minute in 0..now { @rhythm_at(minute) == (old self).rhythm_at(minute) }

  // Her latest rhythm holds from here on, even if the clock has gone back since she saved it.
  for edit past in @past_rhythms { past.until = min(past.until, now) }
  @switch_to(:resting)
  if now < @agenda.ends_at { return }

  @agenda.apply(:set_end(min(now + overtime, minutes_in_day)))
  if @agenda.open_tasks().any(task => task.needs_concentration) {
    // The time since the day ended has paid off some rest, though it isn't in the log yet.
    owed = (copy self).advanced(now).pace().rest_owed(@agenda.rhythm)
    length = max(overtime, owed) + @agenda.rhythm.minimum_gap
    @agenda.apply(:set_end(min(now + length, minutes_in_day)))
  }
}
