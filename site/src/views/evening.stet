// The screen for a day that has ended.
import icons { Icon }
import widgets/dialog
import ../rules/minutes { minutes_in_day }
import ../rules/review { Accuracy }
import ../today
import ./estimates { Estimates }
import ./schedule { LogList }
import ./wording { Tone, length_text, time_text }

pub view Evening() {
  log = today.day.log

  <section class="panel hero stack tone-deep" aria-label="Summary">
    <p class="eyebrow">"Your day, {time_text(log.start)} to {time_text(log.end())}"</p>
    <h2 class="headline">{headline(Accuracy.of(today.day))}</h2>
    <Totals/>
    <div class="row" hidden={today.is_sample}>
      <button class="primary" on.click={await confirm_new_day()}>
        <Icon name={icons.sunrise}/>"Plan a new day"
      </button>
      if max(today.minute, log.end()) < minutes_in_day {
        <button on.click={today.run(:reopen)}>"Keep working"</button>
      }
    </div>
  </section>
  <section class="panel" aria-label="Estimates">
    <header><h2>"Estimates and time spent"</h2></header>
    <Estimates/>
  </section>
  <section class="panel" aria-label="Log">
    <header><h2>"Minute by minute"</h2></header>
    <div class="stack"><LogList/></div>
  </section>
}

fn headline(accuracy: Accuracy?) -> Text {
  found = accuracy else return "That's the day. No task was both timed and finished."
  opening = "You finished {found.tasks.with_noun("timed task", "timed tasks")} in {length_text(found.spent)}"
  if found.percent_off() == 0 { return "{opening}, just as you estimated." }

  direction = if found.spent > found.estimated { "more" } else { "less" }
  "{opening}, {found.percent_off()}% {direction} than you estimated."
}

view Totals() {
  totals = today.day.log.totals()

  <dl class="totals">
    <Total label="Tasks" tone={:deep} minutes={totals.tasks}/>
    <Total label="Breaks" tone={:rest} minutes={totals.breaks}/>
    <Total label="Appointments" tone={:appointment} minutes={totals.appointments}/>
    <Total label="Interruptions" tone={:interruption} minutes={totals.interruptions}/>
  </dl>
}

view Total(label: Str, tone: Tone, minutes: Int) {
  <div class="tone-{tone.name}"><dt>{label}</dt><dd>{length_text(minutes)}</dd></div>
}

fn confirm_new_day() {
  detail = "Unfinished tasks and daily appointments carry over. This day's log is cleared."
  if await dialog.confirm("Plan a new day?", detail: detail, accept: "Start afresh") {
    today.begin_new_day()
  }
}
