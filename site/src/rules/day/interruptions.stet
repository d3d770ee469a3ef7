// When she said that she was interrupted. An interruption costs a warm-up and ends a gap even if
// it's too short to reach the log, so the log alone can't tell.
part of day

pub fn Day.was_interrupted_at(self, minute: Int) -> Bool { @interruptions.any(it => it == minute) }

// She's interrupted in this minute, after any rhythm that she has saved in it.
fn Day.note_interruption(edit self) {
  claim identical(self, Day {
    ..old self,
    interruptions: @interruptions,
    past_rhythms: @past_rhythms,
  })

  claim @past_rhythms.map(it => it.until) == (old @past_rhythms).map(it => it.until)
  claim every minute: Minute {
    @was_interrupted_at(minute) == ((old self).was_interrupted_at(minute) or minute == @now())
  }

  if not @was_interrupted_at(@now()) { @interruptions.push(@now()) }
  for edit past in @past_rhythms {
    if past.until == @log.end() { past.was_interrupted_after = true }
  }
}

// Forgets each one whose minute this correction is about to give to something else.
fn Day.take_back_interruptions(edit self, span: Span, activity: Activity) {
  @interruptions.retain(it => not (span.has(it) and @log.differs_at(it, activity)))
}
