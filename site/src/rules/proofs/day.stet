// The lemmas that day.stet's proofs use.
part of day

fn passed(take pace: Pace, activity: Activity, agenda: Agenda) -> Pace {
  pace.pass(activity, agenda.rhythm, agenda.appointments)
  pace
}

spec fn is_a_minute_later(before: Day, after: Day) -> Bool {
  identical(after.agenda, before.agenda)
    and after.interrupted_at == before.interrupted_at
    and after.log.start == before.log.start
    and after.log.minutes.size == before.log.minutes.size + 1
    and every i, was in before.log.minutes { after.log.minutes[i] == was }
}

// Replaying a log that's a minute longer gives the same pace, and then passes that minute.
proof fn replay_goes_on(before: Day, after: Day) {
  require is_a_minute_later(before, after)
  claim after.replay().undisturbed <= before.replay().undisturbed + 1
  claim if after.interrupted_at != after.now() {
    after.replay()
      == passed(before.replay(), after.log.minutes[before.log.minutes.size], before.agenda)
  }

  prove every n in 0..before.log.minutes.size + 1 {
    Day.replay.given(after).after(n).pace == Day.replay.given(before).after(n).pace
  }
}
