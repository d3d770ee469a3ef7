// The plan for the rest of the day, as a list.
import ../rules/timeline { Stretch }
import ../today
import ./wording { length_text, time_text, title_of, tone_of }

pub view Schedule() {
  totals = today.plan.totals()

  <section class="panel schedule" aria-label="Coming up">
    <header>
      <h2>"Coming up"</h2>
      <small class="muted">
        "{length_text(totals.tasks)} of focus before {time_text(today.day.agenda.ends_at)}"
      </small>
    </header>
    if today.plan.minutes.is_empty() { <p class="muted">"There's no time left to plan today."</p> }
    <ol class="stretches">
      for stretch in today.plan.stretches() key stretch.span.end { <StretchRow stretch={stretch}/> }
    </ol>
  </section>
}

pub view StretchRow(stretch: Stretch) {
  <li class="entry stretch tone-{tone_of(stretch.activity, today.day.agenda).name}">
    <span class="when">{time_text(stretch.span.start)}</span>
    <span class="entry-text what">{title_of(stretch.activity, today.day.agenda)}</span>
    <span class="muted number">{length_text(stretch.span.length())}</span>
  </li>
}
