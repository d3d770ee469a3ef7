// The card that leads her through the day.
import ../rules/cue { Cue }
import ../rules/day { Day }
import ../rules/timeline { Stretch }
import ../rules/todo { extension }
import ../today
import ./controls { Controls }
import ./due_notes { DueWarning }
import ./wording { length_text, time_text, title_of, tone_of }

pub view Timer(cue: Cue) {
  day = today.day

  <title>"{reading(cue, today.second)} · {headline(cue, day)}"</title>
  <section
    class="panel hero timer tone-{tone_of(cue.activity, day.agenda).name}"
    aria-label="Timer"
  >
    <Dial cue={cue}/>
    <div class="stack">
      <p class="eyebrow">{kind_text(cue, day)}</p>
      <h2 aria-live="polite">{headline(cue, day)}</h2>
      <p class="advice">{advice(cue, day)}</p>
      <Controls/>
      <DueWarning/>
      <dl class="facts">
        <div>
          <dt>"Rest owed"</dt>
          <dd class="owed">{length_text(day.pace().rest_owed(day.agenda.rhythm))}</dd>
        </div>
        if cue.next is some(next) {
          <div>
            <dt>"Next"</dt>
            <dd class="next">{next_text(next, day)}</dd>
          </div>
        }
      </dl>
    </div>
  </section>
}

view Dial(cue: Cue) {
  <div class="dial">
    <svg viewBox="0 0 100 100" aria-hidden="true">
      <circle class="face" cx="50" cy="50" r="46"/>
      <circle class="ticks" cx="50" cy="50" r="39.5" pathLength="60"/>
      <circle
        class="left"
        cx="50"
        cy="50"
        r="46"
        pathLength="100"
        stroke-dasharray="{percent_left(cue, today.second)} 100"
      />
    </svg>
    <div>
      <strong role="timer">{reading(cue, today.second)}</strong>
      <small class="muted">
        if cue.until is some(end) { "until {time_text(end)}" } else { "so far" }
      </small>
    </div>
  </div>
}

// The timer counts down to a known end, and otherwise counts up.
fn reading(cue: Cue, second: Int) -> Text {
  seconds = max(0, if cue.until is some(end) { end * 60 - second } else { second - cue.since * 60 })
  if seconds < 3600 { return "{seconds / 60}:{(seconds % 60).zero_pad(2)}" }
  "{seconds / 3600}:{(seconds / 60 % 60).zero_pad(2)}:{(seconds % 60).zero_pad(2)}"
}

fn percent_left(cue: Cue, second: Int) -> F64 {
  end = cue.until else return 100.0
  F64(end * 60 - second) * 100.0 / F64((end - cue.since) * 60)
}

fn kind_text(cue: Cue, day: Day) -> Text {
  if cue.phase == :warm_up { "Warm-up" } else { tone_of(cue.activity, day.agenda).label }
}

fn next_text(next: Stretch, day: Day) -> Text {
  begins = time_text(next.span.start)
  :get_ready(id) = next.activity else return "{title_of(next.activity, day.agenda)} at {begins}"
  appointment = day.agenda.appointments[id]
  "Get ready at {begins} for {appointment.title} at {time_text(appointment.span.start)}"
}

pub fn headline(cue: Cue, day: Day) -> Text {
  if cue.activity.task_id() is some(id) { return day.agenda.tasks[id].title }

  match cue.phase {
    :on_break => "Take a break"
    :ready => "Ready when you are"
    :free if day.agenda.open_tasks().is_empty() => "Your list is clear"
    :free => "Nothing fits just now"
    :interrupted => "Deal with it, then come back"
    :focus | :warm_up | :get_ready | :appointment => title_of(cue.activity, day.agenda)
  }
}

pub fn advice(cue: Cue, day: Day) -> Text {
  match cue.phase {
    :focus if is_over_estimate(cue, day) =>
      "Its estimate is used up, so it gets {extension} minutes at a time until you press Done."
    :focus => "This is the only thing to do. Press Done when it's finished."
    :warm_up => "Find your way back in. These minutes are added to the task's time."
    :on_break => "Get up, and look at something far away. Rest that you don't take stays owed."
    :ready => "You're rested. This counts as a break until you start."
    :free if day.agenda.open_tasks().is_empty() => "Add another task, or enjoy the time."
    // This stays the same as a wait ends, or else she'd be alerted to a task that doesn't fit.
    :free if day.agenda.open_tasks().any(task => task.not_before is not none) =>
      "Each of your tasks is waiting for its time, or for a longer gap."
    :free => "The time that's left in this gap is too short for any of your tasks."
    :get_ready => "Put your work down, and open your notes."
    :appointment => "The timer will wait for you afterward."
    :interrupted => "This doesn't count as work or as rest. You'll get {length_text(coming_warm_up(day))} to warm up afterward."
  }
}

// One that's due already keeps its length if she saves a new rhythm.
fn coming_warm_up(day: Day) -> Int {
  pace = day.pace()
  if pace.last == :interruption { pace.warm_up_left } else { day.agenda.rhythm.warm_up }
}

fn is_over_estimate(cue: Cue, day: Day) -> Bool {
  id = cue.activity.task_id() else return false
  day.log.minutes_of(:focus(id)) >= day.agenda.tasks[id].estimate
}
