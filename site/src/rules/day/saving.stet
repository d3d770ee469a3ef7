// How a day is saved. The layout has the latest interruption apart from the rest, as earlier
// versions of the page do, so that a tab that's still on one of them can read it too.
part of day

type SavedDay {
  agenda: Agenda,
  log: Timeline = Timeline {},
  mode: Mode = :planning,
  usual_end: Minute,
  picked: TaskId? = none,
  wanted: TaskId? = none,
  interrupted_at: Minute? = none,
  interrupted_earlier: List<Minute> = [],
  no_break_before: Int = 0,
  past_rhythms: List<PastRhythm> = [],
}
  // A day that breaks this is refused as it's read.
  claim every activity in @log.minutes { @agenda.can_log(activity) }

pub SavedDay is Json

pub Day is StandIn {
  fn stand_in(self) -> SavedDay { SavedDay.of(self) }
  fn from_stand_in(take saved: SavedDay) -> Day? { saved.day() }
}

fn SavedDay.of(day: Day) -> SavedDay {
  // Nothing is lost, not even a field that's added to Day later.
  claim result.day() == day

  var earlier = copy day.interruptions
  latest = earlier.pop()
  SavedDay {
    agenda: day.agenda,
    log: day.log,
    mode: day.mode,
    usual_end: day.usual_end,
    picked: day.picked,
    wanted: day.wanted,
    interrupted_at: latest,
    interrupted_earlier: earlier,
    no_break_before: day.no_break_before,
    past_rhythms: day.past_rhythms,
  }
}

fn SavedDay.day(take self) -> Day {
  var interruptions = @interrupted_earlier
  if @interrupted_at is some(latest) { interruptions.push(latest) }
  Day {
    agenda: @agenda,
    log: @log,
    mode: @mode,
    usual_end: @usual_end,
    picked: @picked,
    wanted: @wanted,
    interruptions,
    no_break_before: @no_break_before,
    past_rhythms: @past_rhythms,
  }
}
