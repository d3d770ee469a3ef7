// Days that were saved when a gap included its opening break, and lunch counted toward a long
// absence. The minutes since her last press aren't saved, so to come out as she saw them, they have
// to be worked out by those rules.
part of day

// This is as it was then, whatever becomes of today's.
const old_long_absence = 10

// Logs the period of work that she was in, as far as `now`. What follows it doesn't depend on gaps.
pub fn Day.log_period_by_old_gaps(edit self, now: Minute) {
  claim identical(@agenda, old @agenda) and @is_running() == old @is_running()
  claim if old @is_consistent() { @is_consistent() }
  claim @log.start == old @log.start and @now() <= max(old @now(), now)
  claim every i, was in old @log.minutes { @log.minutes.get(i) == was }
  claim every minute in old @now()..@now() { is_free(@agenda.appointments, minute) }

  while @mode == :working and @now() < min(now, @agenda.ends_at) {
    var planner = @planner(), progress = @progress()
    progress.pace.undisturbed = @minutes_into_old_gap()
    planner.hours.start = @now() - progress.pace.undisturbed
    activity = planner.decide(@now(), progress)
    if not activity.is_work() { return @switch_to(:resting) }

    @log.minutes.push(activity)
    (@picked, @wanted) = (none, none)
  }
}

fn Day.minutes_into_old_gap(self) -> Size {
  var pace = Pace {}, idle = 0, minutes: Size = 0
  for i, activity in @log.minutes {
    is_idle = pace.strain == 0 and is_restful(activity, @agenda.appointments)
    idle = if is_idle { idle + 1 } else { 0 }
    is_disturbed =
      activity is :appointment(_) | :interruption or @was_interrupted_at(@log.start + i + 1)
    minutes = if is_disturbed or idle >= old_long_absence { 0 } else { minutes + 1 }
    pace.pass(activity, @agenda.rhythm, @agenda.appointments)
  }

  minutes
}
