// One working day: what she means to do, what has happened so far, and what she's doing now.
import json { Json }
import ./agenda { Agenda, Change }
import ./calendar {
  Appointment, appointment_at, appointment_near, gap_around, is_clear, is_free, latest_end,
}
import ./minutes { Minute, Span, minutes_in_day }
import ./pace { Pace, Rhythm, is_restful, is_time_away, most_rest_earned, most_strain }
import ./planner { Order, Planner, Progress, period_end_stays }
import ./timeline { Activity, Timeline, has_no_false_starts }
import ./todo { Task, TaskId }

part old_gaps
part proofs/day

// How many minutes a break can be put off for, and how many are added to a day that has ended.
pub const snooze = 10
pub const overtime = 30

pub type Mode = planning | working | resting | interrupted | finished
pub Mode is Json

// A rhythm that she had until she saved another. An interruption in that same minute costs this
// one's warm-up, unless it came after the saving.
data PastRhythm { rhythm: Rhythm, until: Minute, was_interrupted_after: Bool = false }
PastRhythm is Json

pub type Day {
  pub readonly agenda: Agenda,
  pub readonly log: Timeline = Timeline {},
  pub readonly mode: Mode = :planning,
  // When she meant to stop as the day started, before any overtime.
  pub readonly usual_end: Minute,
  // A task that she has just picked, or put off a break for. After a minute on it, the log
  // remembers that instead.
  picked: TaskId? = none,
  // A task that she has picked by hand since her last minute of work or of an appointment. She goes
  // back to it if she's called away before it reaches the log.
  wanted: TaskId? = none,
  // An interruption costs a warm-up even if it's too short to reach the log, so these say when the
  // latest one began, and those before it.
  interrupted_at: Minute? = none,
  interrupted_earlier: List<Minute> = [],
  // When a break that she has put off comes. It's cleared if the task that she went on with stops.
  no_break_before: Int = 0,
  // The rhythms that she has replaced since the day started, oldest first.
  past_rhythms: List<PastRhythm> = [],
}
  // Every minute in the log belongs to a real task, a break, a real appointment or an interruption.
  claim every activity in @log.minutes { @agenda.can_log(activity) }

pub Day is Json

// No interruption is in the future, nor a running day's change of rhythm, and no break is put off
// for more than ten minutes from now. Each day begins so and stays so. It isn't a claim on the
// type, which would change what can be read back.
pub spec fn Day.is_consistent(self) -> Bool {
  has_started = @mode != :planning
  @no_break_before <= (if has_started { @now() + 10 } else { 0 })
    and (@mode == :finished or every it in @past_rhythms { has_started and it.until <= @now() })
    and every minute: Minute {
      if @was_interrupted_at(minute) { has_started and minute <= @now() }
    }
}

pub fn Day.new(agenda: Agenda) -> Day {
  claim result.is_consistent()

  Day { agenda, usual_end: agenda.ends_at }
}

pub fn Day.now(self) -> Minute { @log.end() }

pub fn Day.is_running(self) -> Bool { @mode is :working | :resting | :interrupted }

pub fn Day.has_time_left(self) -> Bool { @mode != :finished and @now() < @agenda.ends_at }

pub fn Day.was_interrupted_at(self, minute: Int) -> Bool {
  @interrupted_at == minute or @interrupted_earlier.any(it => it == minute)
}

fn Day.rhythm_at(self, minute: Int) -> Rhythm {
  @past_rhythms.first_where(it => minute < it.until)?.rhythm else @agenda.rhythm
}

// Returns the rhythm that she had when she said that she was interrupted, in this minute.
fn Day.rhythm_when_interrupted(self, minute: Int) -> Rhythm {
  past = @past_rhythms.first_where(
    it => minute < it.until or (minute == it.until and not it.was_interrupted_after)
  )
  past?.rhythm else @agenda.rhythm
}

// These go by the rhythm of the minute's own time, since a day that she reopens logs minutes from
// before any rhythm that she saved while it was finished.
pub spec fn Day.is_clear_at(self, minute: Int) -> Bool {
  is_clear(@agenda.appointments, @rhythm_at(minute).get_ready, minute)
}

// An appointment is logged for the minutes when it's on and when she's getting ready for it, and
// for no others.
pub spec fn Day.keeps_appointments(self, minute: Int, logged: Activity) -> Bool {
  is_early = is_free(@agenda.appointments, minute)
  planned = if is_early and logged is :appointment(id) { Activity.get_ready(id) } else { logged }
  planned.keeps(@agenda.appointments, @rhythm_at(minute).get_ready, minute)
}

// Returns the appointment that she's in, or else getting ready for.
fn Day.current_appointment(self) -> Appointment? {
  appointment_at(@agenda.appointments, @now())
    else appointment_near(@agenda.appointments, @rhythm_at(@now()).get_ready, @now())
}

// Takes in what the log may not show: a new rhythm, an interruption of a few seconds, or a new gap.
fn Day.begin_minute(self, edit pace: Pace, minute: Minute, rhythm: Rhythm, opened_at: Minute) {
  require pace.strain <= most_strain
  claim pace.rest_owed(rhythm) == (old pace).rest_owed(@rhythm_at(minute - 1))

  pace.change_rhythm(@rhythm_at(minute - 1), rhythm)
  if @was_interrupted_at(minute) { pace.interrupt(@rhythm_when_interrupted(minute)) }
  if minute == opened_at { pace.undisturbed = 0 }
}

// Returns the pace that the log and her interruptions lead to, each by the rhythm of its time.
fn Day.replay(self) -> Pace {
  claim never panics
  claim terminates
  claim result.is_possible_at(@now())
  claim if result.idle >= 10 { result.undisturbed == 0 }
  claim if @was_interrupted_at(@now()) or @log.minutes.last() == :interruption {
    result.warm_up_left > 0
  }

  claim every i, activity in @log.minutes {
    if activity == :interruption { i < @log.minutes.size - result.undisturbed }
  }

  claim if latest_end(@agenda.appointments, @now()) == @now() { result.undisturbed == 0 }

  // An appointment opens a gap even if it isn't in the log, as when she enters it afterward.
  opened_at = latest_end(@agenda.appointments, @now())
  var pace = Pace {}
  for i, activity in @log.minutes {
    invariant pace.undisturbed <= i and @may_begin_gap(i - pace.undisturbed)
    invariant every minute in @log.start + i - pace.undisturbed + 1..@log.start + i {
      not @was_interrupted_at(minute)
    }

    invariant pace.rest_owed(@rhythm_at(@log.start + i - 1)) <= most_rest_earned * i
    invariant 0 <= pace.idle <= i and (pace.idle < 10 or pace.undisturbed == 0)
    invariant if i > 0 and @log.minutes[i - 1] == :interruption { pace.warm_up_left > 0 }
    invariant every j in i - pace.undisturbed..i { @log.minutes[j] != :interruption }
    invariant every j in i - pace.idle..i { not @log.minutes[j].is_work() }

    rhythm = @rhythm_at(@log.start + i)
    @begin_minute(edit pace, @log.start + i, rhythm, opened_at)
    prove pace.strain <= most_strain
    pace.pass(activity, rhythm, @agenda.appointments)
  }

  @begin_minute(edit pace, @now(), @agenda.rhythm, opened_at)
  pace
}

pub fn Day.pace(self) -> Pace {
  claim never panics
  claim terminates
  claim result.undisturbed <= @log.minutes.size and result.is_possible_at(@now())

  // She only counts as being on a task if it had her latest minute, or she has just picked it.
  claim if result.last.task_id() is some(id) {
    result.is_on(id) and (@picked == id or @log.minutes.last()?.task_id() == id)
  }

  var pace = @replay()

  // What she has said during this minute isn't in the log yet.
  if @mode == :working and not pace.last.is_work() { pace.last = :free }
  if @wanted is some(id) and pace.thread != id { (pace.thread, pace.last) = (id, :free) }
  if @picked is some(id) { (pace.thread, pace.last) = (id, :focus(id)) }
  if @mode == :resting { pace.last = :rest }
  pace
}

// Whether a gap may begin after this many minutes of the log, since one has opened and she has
// done nothing but rest.
spec fn Day.may_begin_gap(self, count: Int) -> Bool {
  any opened in 0..=count {
    @may_open_gap(opened) and every i in opened..count { @log.minutes[i] == :rest }
  }
}

// Whether there's a reason for a gap to open after this many minutes of the log.
spec fn Day.may_open_gap(self, count: Int) -> Bool {
  minute = @log.start + count
  if count == 0 or @was_interrupted_at(minute) { return true }
  if not is_free(@agenda.appointments, minute - 1) { return true }
  @log.minutes[count - 1] is :appointment(_) | :interruption
    or (count >= 10 and every i in count - 10..count { not @log.minutes[i].is_work() })
}

// Returns the hours that gaps are measured in. An interruption cuts a gap short as an appointment
// does, so they begin after the latest one, and after any break that was owed then.
pub fn Day.hours(self) -> Span {
  require @has_time_left()
  claim result.start == @now() - @pace().undisturbed
  claim @log.start <= result.start <= @now() and result.end == @agenda.ends_at
  claim every i, activity in @log.minutes {
    if activity == :interruption { @log.start + i < result.start }
  }

  // One that was too short to reach the log counts too, and so does a long absence.
  claim every minute in result.start + 1..=@now() { not @was_interrupted_at(minute) }
  claim if @pace().idle >= 10 { result.start == @now() }

  // Once a gap has begun, neither work nor a short break ever cuts it.
  claim @may_begin_gap(result.start - @log.start)

  Span { start: @now() - @pace().undisturbed, end: @agenda.ends_at }
}

fn Day.planner(self) -> Planner {
  require @has_time_left()
  claim result.tasks == @agenda.open_tasks() and result.appointments == @agenda.appointments
  claim result.hours == @hours() and result.rhythm == @agenda.rhythm
  claim if @mode == :working { result.no_break_before == @no_break_before }

  Planner {
    tasks: @agenda.open_tasks(),
    appointments: @agenda.appointments,
    hours: @hours(),
    rhythm: @agenda.rhythm,
    no_break_before: if @mode == :working { @no_break_before } else { 0 },
  }
}

fn Day.progress(self) -> Progress {
  claim result.pace == @pace()
  claim every task in @agenda.tasks { result.minutes_left.get(task.id) == @minutes_left(task) }

  Progress { pace: @pace(), minutes_left: Map.of(@agenda.tasks, it => (it.id, @minutes_left(it))) }
}

pub fn Day.minutes_left(self, task: Task) -> Size {
  task.minutes_left(@log.minutes_of(:focus(task.id)))
}

// The rules for a plan, said of her own agenda and not of what the planner was given.
pub spec fn Day.allows(self, minute: Int, activity: Activity) -> Bool {
  id = activity.task_id() else return true
  task = @agenda.tasks.get(id) else return false
  if not (@has_time_left() and @hours().has(minute)) { return false }
  if minute < (task.not_before else 0) { return false }

  (appointments, get_ready) = (@agenda.appointments, @agenda.rhythm.get_ready)
  gap = gap_around(appointments, get_ready, @hours(), minute)
  is_long_enough = not task.needs_concentration or gap.end - gap.start >= @agenda.rhythm.minimum_gap
  task.status == :open and is_clear(appointments, get_ready, minute) and is_long_enough
}

// If she worked through this minute, she'd have too little time to get ready for a meeting.
spec fn Day.would_be_rushed(self, minute: Int) -> Bool {
  any it in @agenda.appointments {
    time_between = it.span.start - (minute + 1)
    not (it.is_canceled or it.is_restful) and 0 <= time_between < @agenda.rhythm.get_ready
  }
}

// One of her open tasks fits in this gap, and no break is due.
pub spec fn Day.has_work_to_do(self) -> Bool {
  if not @is_clear_at(@now()) { return false }
  @has_time_left() and not @pace().may_break(@agenda.rhythm) and any task in @agenda.tasks {
    task.status == :open and @planner().fits(task, @now(), @minutes_left(task), @pace())
  }
}

// Returns the plan for the rest of the day. If she's away or interrupted, it's the plan that she'd
// have if she came back as soon as she could.
pub fn Day.plan(self) -> Timeline {
  claim result.start == @now()
  claim result.end() == if @has_time_left() { @agenda.ends_at } else { @now() }
  claim every i, activity in result.minutes { @allows(result.start + i, activity) }
  claim every i, activity in result.minutes {
    activity.keeps(@agenda.appointments, @agenda.rhythm.get_ready, result.start + i)
  }

  claim every i, activity in result.minutes {
    not (activity.is_work() and @would_be_rushed(result.start + i))
  }

  // Once she's resting, the plan doesn't go back to work until nothing is owed.
  claim if @mode == :resting and @has_time_left() and result.minutes[0].is_work() {
    @pace().strain == 0
  }

  claim has_no_false_starts(result.minutes, @pace().last.task_id(), @progress().minutes_left)
  claim if @has_time_left() {
    @planner().leaves_out_opening_breaks(@now(), result.minutes, @hours().start == @now())
  }

  // If going due first would finish every open due task in time, so does the plan.
  claim if @has_time_left() and @planner().meets_due_times(:due_first, 0, @now(), @progress()) {
    every task in @agenda.tasks {
      if task.status == :open and task.due_by is some(due) {
        result.focus_before(due, task.id) >= @minutes_left(task)
      }
    }
  }

  claim if @has_work_to_do() { result.minutes[0].is_work() }
  claim if @has_time_left() { result == @planner().plan(@now(), @progress()) }

  proof work_is_planned(self)
  if not @has_time_left() { return Timeline { start: @now() } }
  @planner().plan(@now(), @progress())
}

// When the timer will stop the task that she's on, if she says no more.
pub spec fn Day.period_end(self) -> Int {
  if @has_time_left() { @planner().period_end(@now(), @pace()) } else { @now() }
}

// Whether this period has ten minutes left for a task, or else enough to finish it.
pub spec fn Day.is_worth_beginning(self, id: TaskId) -> Bool {
  task = @agenda.tasks.get(id) else return false
  @period_end() - @now() >= min(10, @pace().warm_up_left + @minutes_left(task))
}

// Returns what this minute will be logged as, unless she says otherwise before it ends.
pub fn Day.activity(self) -> Activity {
  claim @allows(@now(), result) and @agenda.can_log(result)
  claim if result.is_work() { @mode == :working }
  claim @keeps_appointments(@now(), result)
  claim (result == :interruption) == (@mode == :interrupted and @is_clear_at(@now()))

  // Getting ready is neither work nor rest.
  claim not (result.is_work() and @would_be_rushed(@now()))
  claim if is_free(@agenda.appointments, @now()) and not @is_clear_at(@now()) {
    not is_time_away(result, @agenda.appointments)
  }

  // The timer is never idle while she's at work and one of her tasks fits, unless a break is due.
  claim if @mode == :working and @has_work_to_do() { result.is_work() }

  // Straight after an interruption, even one of a few seconds, any work is a warm-up.
  claim if @was_interrupted_at(@now()) or @log.minutes.last() == :interruption {
    result is not :focus(_)
  }

  // It doesn't begin a task for too short a time.
  claim if result.task_id() is some(id) { @pace().is_on(id) or @is_worth_beginning(id) }

  if @current_appointment() is some(found) { return :appointment(found.id) }
  if @mode == :interrupted { return :interruption }
  if @mode != :working or not @has_time_left() { return :rest }

  proof work_is_planned(self)
  decided = @planner().decide(@now(), @progress())
  if decided.is_work() { decided } else { :rest }
}

// If she says no more, an interruption lasts until an appointment or getting ready for one begins,
// or her day ends.
pub spec fn Day.is_interrupted_through(self, minute: Int) -> Bool {
  @mode == :interrupted
    and minute < @agenda.ends_at
    and every other in @now()..=minute { @is_clear_at(other) }
}

// What a minute that's still to come may be logged as, if she says no more before it ends.
pub spec fn Day.may_log(self, minute: Int, activity: Activity) -> Bool {
  @allows(minute, activity)
    and @keeps_appointments(minute, activity)
    and (activity == :interruption) == @is_interrupted_through(minute)
    and (not activity.is_work() or @mode == :working)
}

// Logs the minutes that have gone by. A clock that's set back changes nothing.
pub fn Day.advance(edit self, now: Minute) {
  claim identical(@agenda, old @agenda) and identical(@past_rhythms, old @past_rhythms)
  claim @interrupted_at == old @interrupted_at
    and identical(@interrupted_earlier, old @interrupted_earlier)

  // Time alone never starts a day, picks a task or puts a break off, and only ends a day on time.
  claim if old @mode == :planning {
    identical(self, Day { ..old self, log: Timeline { start: now } })
  }

  claim if old @mode == :finished { identical(self, old self) }
  claim if old @is_running() {
    @mode != :planning and @is_running() == (@now() < @agenda.ends_at)
  }

  claim @mode == old @mode or @mode == :finished or (@mode == :resting and @now() > old @now())
  claim @picked is none or @picked == old @picked
  claim @wanted is none or @wanted == old @wanted
  claim @no_break_before == 0 or @no_break_before == old @no_break_before

  // The log gets one entry for each minute that has elapsed, until the day ends.
  claim if old @is_running() {
    @log.start == old @log.start and @now() == max(old @now(), min(now, @agenda.ends_at))
  }

  claim if old @mode != :planning {
    every i, was in old @log.minutes { @log.minutes.get(i) == was }
  }

  // Time when she's away or interrupted, or has an appointment, is never booked to a task.
  claim every i, activity in @log.minutes {
    if i >= old @log.minutes.size and activity.is_work() {
      old @mode == :working and is_free(@agenda.appointments, @log.start + i)
    }
  }

  // Nor is the time that she has to get ready.
  claim every i in old @log.minutes.size..@log.minutes.size {
    not (@log.minutes[i].is_work() and @would_be_rushed(@log.start + i))
  }

  // Each new minute keeps the rules for a plan, however many are logged at once.
  claim every i in old @log.minutes.size..@log.minutes.size {
    (old self).may_log(@log.start + i, @log.minutes[i])
  }

  // She stays on her task until its period ends, whatever its estimate, and no work follows that.
  claim if old @is_consistent() {
    @is_consistent() and every i in old @log.minutes.size..@log.minutes.size {
      @log.minutes[i].task_id()
        == if @log.start + i < old @period_end() { old @activity().task_id() } else { none }
    }
  }

  if @mode == :planning { @log = Timeline { start: now } }
  if not @is_running() { return }

  spec task = old @activity().task_id()
  spec end = old @period_end()
  while @now() < min(now, @agenda.ends_at) {
    invariant if @mode == :working { old @mode == :working }
    invariant (@mode == :interrupted)
      == (old @mode == :interrupted
        and every minute in old @now()..@now() { (old self).is_clear_at(minute) })

    // A gap's start only moves later, so what it allows now was allowed when she last pressed.
    invariant if @has_time_left() { @hours().start >= old @hours().start }

    invariant if old @is_consistent() {
      @is_consistent() and (identical(self, old self) or @is_in_period(task, end))
    }

    spec before = self
    prove before.hours().start >= old @hours().start
    prove before.rhythm_at(before.now()) == (old self).rhythm_at(before.now())
    prove before.is_clear_at(before.now()) == (old self).is_clear_at(before.now())
    @log_minute()
    proof replay_goes_on(before, self)
    proof period_goes_on(before, self, task, end)
  }

  if not @has_time_left() { @mode = :finished }
}

// Returns the day as it stands at `now`.
pub fn Day.advanced(take self, now: Minute) -> Day {
  @advance(now)
  self
}

fn Day.log_minute(edit self) {
  require @has_time_left()
  claim is_a_minute_later(old self, self)

  activity = @activity()
  @log.minutes.push(activity)
  @picked = none
  if activity.is_work() or activity is :appointment(_) { @wanted = none }

  // Work never starts again by itself, since she may not be at her desk.
  if not activity.is_work() and activity != :interruption { @switch_to(:resting) }
}

pub type Command =
  | change(Change)
  | start
  | resume
  | pick(TaskId)
  | step_away
  | interrupt
  | correct(Span, Activity)
  | finish
  | reopen

// What this command says that a minute really was, if it's a correction of that minute.
pub spec fn Command.correction_of(self, minute: Int, agenda: Agenda) -> Activity? {
  :correct(span, activity) = self else return none
  if span.start <= minute < span.end and agenda.can_log(activity) { activity } else { none }
}

pub spec fn Day.has_same_dues(self, other: Day) -> Bool {
  @pace().rest_owed(@agenda.rhythm) == other.pace().rest_owed(other.agenda.rhythm)
    and @pace().warm_up_left == other.pace().warm_up_left
}

// Does what she asks at `now`. A command that doesn't suit the moment does nothing.
pub fn Day.apply(edit self, command: Command, now: Minute) {
  // Nothing that she does loses a minute, and only a correction changes whose it is.
  claim if old @mode != :planning {
    @mode != :planning and @log.start == old @log.start and @now() >= old @now()
  }

  claim if old @mode != :planning and command is not :correct(_, _) {
    every i, was in old @log.minutes { @log.minutes.get(i) == was }
  }

  // The log reaches `now` and goes no further, unless the day is over or the clock was set back.
  claim if old @mode == :planning { @log.start == now and @log.minutes.is_empty() }
  claim if old @mode != :planning { @now() <= max(old @now(), now) }
  claim if old @is_running() { @now() >= min(now, old @agenda.ends_at) }
  claim if @is_running() { @now() >= now }

  // A correction changes just its span. Any other new minute goes by what she had said before it.
  claim every i, activity in @log.minutes {
    if command.correction_of(@log.start + i, @agenda) is some(corrected) {
      activity == corrected
    } else if i < old @log.minutes.size {
      activity == old @log.minutes[i]
    } else {
      (old self).may_log(@log.start + i, activity)
    }
  }

  // What she says takes effect, and a day only stops when she finishes it or its time is up.
  spec is_under_way = old @is_running() and max(old @now(), now) < old @agenda.ends_at
  claim match command {
    :start => if old @mode == :planning and now < @agenda.ends_at { @mode == :working }
    :resume => if is_under_way { @mode == :working }
    :step_away => if is_under_way { @mode == :resting }
    :interrupt => if is_under_way { @mode == :interrupted }
    :finish => not @is_running()
    :reopen => if old @mode == :finished and max(old @now(), now) < minutes_in_day { @is_running() }
    :change(_) | :pick(_) | :correct(_, _) => if is_under_way {
      @is_running() == (@now() < @agenda.ends_at)
    }
  }

  claim match command {
    :change(change) => @agenda.follows_from(old @agenda, change)
    :reopen => @agenda.follows_from(old @agenda, :set_end(@agenda.ends_at))
    else => identical(@agenda, old @agenda)
  }

  // Each interruption is remembered, however short, until she gives its minute to something else.
  claim if command == :interrupt and is_under_way and old @mode != :interrupted {
    @was_interrupted_at(@now())
  }

  spec uncorrected = (old self).advanced(now).log
  claim every minute: Minute {
    if command != :interrupt or minute != @now() {
      is_taken_back = command.correction_of(minute, @agenda) is some(corrected)
        and uncorrected.differs_at(minute, corrected)
      @was_interrupted_at(minute) == ((old self).was_interrupted_at(minute) and not is_taken_back)
    }
  }

  // Saving a rhythm changes neither the rest that she's owed nor the warm-up that's due.
  claim if command is :change(:set_rhythm(_)) and old @is_consistent() {
    @has_same_dues((old self).advanced(now))
  }

  // Only asking to work puts a break off, and then for ten minutes at most.
  claim if old @is_consistent() { @is_consistent() }
  claim command is :resume | :pick(_)
    or @no_break_before == 0
    or @no_break_before == old @no_break_before

  claim if @picked is some(id) {
    old @picked == id or command == :pick(id) or command == :resume
  }

  claim if @wanted is some(id) { old @wanted == id or command == :pick(id) }

  @advance(now)
  spec before = self
  put_off_for = @put_off_for()
  match command {
    :change(change) => @change(change, now)
    :start => if @mode == :planning and @has_time_left() {
      (@mode, @usual_end) = (:working, @agenda.ends_at)
    }
    :resume => if @is_running() { @resume() }
    :pick(id) => if @can_pick(id) { @pick(id) }
    :step_away => if @is_running() { @switch_to(:resting) }
    :interrupt => if @is_running() { @switch_to(:interrupted) }
    :correct(span, activity) => @correct(span, activity)
    :finish => if @is_running() { @switch_to(:finished) }
    :reopen => if @mode == :finished { @reopen(max(now, @now())) }
  }

  // Once its task has stopped, no change hands a put-off break to another task or brings it back.
  if command is :change(_) | :correct(_, _) and @put_off_for() != put_off_for {
    (@picked, @no_break_before) = (none, 0)
  }

  @advance(now)
  prove if command is :change(:set_rhythm(_)) and old @is_consistent() {
    keeps_past_rhythms(before, self)
  }

  proof dues_stay(before, self)
}

fn Day.change(edit self, change: Change, now: Minute) {
  // A finished day's log has stopped short of `now`, and goes on if she reopens it.
  if change is :set_rhythm(chosen) and chosen != @agenda.rhythm and @mode != :planning {
    @past_rhythms.push(PastRhythm { rhythm: @agenda.rhythm, until: max(now, @now()) })
  }

  @agenda.apply(change)
}

// Returns the task that a break is being put off for.
fn Day.put_off_for(self) -> TaskId? {
  if @now() < @no_break_before { @activity().task_id() } else { none }
}

fn Day.switch_to(edit self, mode: Mode) {
  claim identical((@agenda, @log), old (@agenda, @log))
  claim mode == :interrupted
    or identical(self, Day { ..old self, mode, picked: none, no_break_before: 0 })
  claim @past_rhythms.map(it => it.until) == (old @past_rhythms).map(it => it.until)
  claim @mode == mode and @picked is none and @no_break_before == 0

  spec is_new = mode == :interrupted and old @mode != :interrupted
  claim every minute: Minute {
    @was_interrupted_at(minute)
      == ((old self).was_interrupted_at(minute) or (is_new and minute == @now()))
  }

  if mode == :interrupted and @mode != :interrupted {
    if @interrupted_at is some(minute) and minute != @now() { @interrupted_earlier.push(minute) }
    @interrupted_at = @now()
    for edit past in @past_rhythms {
      if past.until == @log.end() { past.was_interrupted_after = true }
    }
  }

  (@mode, @picked, @no_break_before) = (mode, none, 0)
}

// Whether the plan begins with a break, though she may have taken some of it already.
fn Day.has_break_come(self) -> Bool {
  @has_time_left() and @planner().decide(@now(), @progress()) == :rest
}

// Asking to work may pick a task and put a break off for ten minutes, and changes nothing else.
spec fn Day.has_gone_to_work(self, before: Day) -> Bool {
  identical(self, Day {
    ..before,
    mode: :working,
    picked: @picked,
    wanted: @wanted,
    no_break_before: @no_break_before,
  }) and (@no_break_before == before.no_break_before or @no_break_before == @now() + 10)
}

// Coming back from an interruption leads to a break if one is due. From anywhere else she's asking
// to work, so the break is put off.
fn Day.resume(edit self) {
  claim @has_gone_to_work(old self) and @wanted == old @wanted

  // She hasn't chosen the task that this picks for her, so a new one has to be worth beginning.
  claim if @picked is some(id) and old @picked != id and @log.minutes.last()?.task_id() != id {
    @is_worth_beginning(id)
  }

  is_putting_off = @mode != :interrupted and @has_break_come()
  @mode = :working
  if is_putting_off {
    @no_break_before = @now() + snooze
    @picked = @activity().task_id()
  }
}

pub fn Day.can_resume(self) -> Bool {
  var trial = copy self
  trial.apply(:resume, @now())
  trial.activity().is_work()
}

// She can overrule the planner's order, but not its rules. Each row of her list asks this, so it
// mustn't look ahead.
pub fn Day.can_pick(self, id: TaskId) -> Bool {
  claim result == (@is_running() and @allows(@now(), :focus(id)))

  task = @agenda.tasks.get(id) else return false
  if not (@is_running() and @has_time_left() and task.status == :open) { return false }

  (appointments, get_ready) = (@agenda.appointments, @agenda.rhythm.get_ready)
  if appointment_at(appointments, @now()) is not none { return false }
  if appointment_near(appointments, get_ready, @now()) is not none { return false }

  gap = gap_around(appointments, get_ready, @hours(), @now())
  task.is_allowed(@now(), gap, @agenda.rhythm.minimum_gap)
}

fn Day.pick(edit self, id: TaskId) {
  claim @has_gone_to_work(old self) and @picked == id and @wanted == id

  if @has_break_come() { @no_break_before = @now() + snooze }
  (@mode, @picked, @wanted) = (:working, id, id)
}

fn Day.correct(edit self, span: Span, activity: Activity) {
  claim every minute: Minute {
    is_changed =
      span.has(minute) and @agenda.can_log(activity) and (old @log).differs_at(minute, activity)
    @was_interrupted_at(minute) == ((old self).was_interrupted_at(minute) and not is_changed)
  }

  if not @agenda.can_log(activity) { return }

  if @interrupted_at is some(minute) and span.has(minute) and @log.differs_at(minute, activity) {
    @interrupted_at = none
  }

  @interrupted_earlier.retain(it => not (span.has(it) and @log.differs_at(it, activity)))
  @log.reassign(span, activity)
}

// Concentration gets a whole gap on top of the overtime, or of her break if that's longer, so it
// fits even if she's slow to start.
fn Day.reopen(edit self, now: Minute) {
  claim identical(self, Day {
    ..old self,
    agenda: @agenda,
    mode: :resting,
    picked: none,
    no_break_before: 0,
    past_rhythms: @past_rhythms,
  })

  claim @agenda.follows_from(old @agenda, :set_end(@agenda.ends_at))
  claim identical(@agenda.appointments, old @agenda.appointments)
  claim @agenda.ends_at >= min(now + 1, minutes_in_day)
  claim every it in @past_rhythms { it.until <= now }
  claim every minute in 0..now { @rhythm_at(minute) == (old self).rhythm_at(minute) }

  // Her latest rhythm holds from here on, even if the clock has gone back since she saved it.
  for edit past in @past_rhythms { past.until = min(past.until, now) }
  @switch_to(:resting)
  if now < @agenda.ends_at { return }

  @agenda.apply(:set_end(min(now + overtime, minutes_in_day)))
  if @agenda.open_tasks().any(task => task.needs_concentration) {
    // The time since the day ended has paid off some rest, though it isn't in the log yet.
    owed = (copy self).advanced(now).pace().rest_owed(@agenda.rhythm)
    length = max(overtime, owed) + @agenda.rhythm.minimum_gap
    @agenda.apply(:set_end(min(now + length, minutes_in_day)))
  }
}
