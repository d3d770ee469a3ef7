// One working day: what she means to do, what has happened so far, and what she's doing now.
// This file has what a day holds, and each of its parts has one job that's done with it.
import json { Json }
import ./agenda { Agenda, Change }
import ./calendar { Calendar, is_free, latest_end }
import ./minutes { Minute, Span, minutes_in_day }
import ./pace { Pace, Rhythm, is_restful, is_time_away, most_rest_earned, most_strain }
import ./planner { Order, Planner, Progress, period_end_stays }
import ./promised
import ./timeline { Activity, Timeline, has_no_false_starts }
import ./todo { Task, TaskId }

part day/clock
part day/commands
part day/interruptions
part day/old_gaps
part day/plan
part day/put_off
part day/replay
part day/saving
part proofs/day

pub type Mode = planning | working | resting | interrupted | finished
pub Mode is Json

// A rhythm that she had until she saved another. An interruption in that same minute costs this
// one's warm-up, unless it came after the saving.
data PastRhythm { rhythm: Rhythm, until: Minute, was_interrupted_after: Bool = false }
PastRhythm is Json

pub type Day {
  pub readonly agenda: Agenda,
  pub readonly log: Timeline = Timeline {},
  pub readonly mode: Mode = :planning,
  // When she meant to stop as the day started, before any overtime.
  pub readonly usual_end: Minute,
  // A task that she has just picked, or put off a break for. After a minute on it, the log
  // remembers that instead.
  picked: TaskId? = none,
  // A task that she has picked by hand since her last minute of work or of an appointment. She goes
  // back to it if she's called away before it reaches the log.
  wanted: TaskId? = none,
  // The minutes in which an interruption began, however short it was.
  interruptions: List<Minute> = [],
  // When a break that she has put off comes. It's cleared if the task that she went on with stops.
  no_break_before: Int = 0,
  // The rhythms that she has replaced since the day started, oldest first.
  past_rhythms: List<PastRhythm> = [],
}
  // Every minute in the log belongs to a real task, a break, a real appointment or an interruption.
  claim every activity in @log.minutes { @agenda.can_log(activity) }

// No interruption is in the future, nor a running day's change of rhythm, and no break is put off
// for more than ten minutes from now. Each day begins so and stays so. It isn't a claim on the
// type, which would change what can be read back.
pub spec fn Day.is_consistent(self) -> Bool {
  has_started = @mode != :planning
  @no_break_before <= (if has_started { @now() + promised.put_off_length } else { 0 })
    and (@mode == :finished or every it in @past_rhythms { has_started and it.until <= @now() })
    and every minute: Minute {
      if @was_interrupted_at(minute) { has_started and minute <= @now() }
    }
}

pub fn Day.new(agenda: Agenda) -> Day {
  claim result.is_consistent()

  Day { agenda, usual_end: agenda.ends_at }
}

pub fn Day.now(self) -> Minute { @log.end() }

pub fn Day.is_running(self) -> Bool { @mode is :working | :resting | :interrupted }

pub fn Day.has_time_left(self) -> Bool { @mode != :finished and @now() < @agenda.ends_at }

fn Day.rhythm_at(self, minute: Int) -> Rhythm {
  @past_rhythms.first_where(it => minute < it.until)?.rhythm else @agenda.rhythm
}

// Returns the rhythm that she had when she said that she was interrupted, in this minute.
fn Day.rhythm_when_interrupted(self, minute: Int) -> Rhythm {
  past = @past_rhythms.first_where(
    it => minute < it.until or (minute == it.until and not it.was_interrupted_after)
  )
  past?.rhythm else @agenda.rhythm
}

// This goes by the rhythm of the minute's own time, since a day that she reopens logs minutes from
// before any rhythm that she saved while it was finished.
fn Day.calendar_at(self, minute: Int) -> Calendar {
  claim result.appointments == @agenda.appointments
  claim result.get_ready == @rhythm_at(minute).get_ready

  Calendar { appointments: @agenda.appointments, get_ready: @rhythm_at(minute).get_ready }
}

pub spec fn Day.is_clear_at(self, minute: Int) -> Bool { @calendar_at(minute).is_clear(minute) }
