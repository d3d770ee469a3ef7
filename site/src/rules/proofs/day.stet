// The lemmas that day.stet's proofs use.
part of day

spec fn is_a_minute_later(before: Day, after: Day) -> Bool {
  identical(after.agenda, before.agenda)
    and after.interrupted_at == before.interrupted_at
    and after.log.start == before.log.start
    and after.log.minutes.size == before.log.minutes.size + 1
    and every i, was in before.log.minutes { after.log.minutes[i] == was }
}

// Replaying a log that's a minute longer gives the same pace, and then passes that minute.
proof fn replay_goes_on(before: Day, after: Day) {
  require is_a_minute_later(before, after)
  claim after.replay().undisturbed <= before.replay().undisturbed + 1
  claim if after.interrupted_at != after.now() {
    after.replay() == before.replay().after(
      after.log.minutes[before.log.minutes.size],
      before.agenda.rhythm,
      before.agenda.appointments,
    )
  }

  prove every n in 0..before.log.minutes.size + 1 {
    Day.replay.given(after).after(n).pace == Day.replay.given(before).after(n).pace
  }
}

proof fn work_is_planned(day: Day) {
  claim if day.has_work_to_do() { day.planner().decide(day.now(), day.progress()).is_work() }
}
