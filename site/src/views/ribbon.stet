// The whole day as one band: the log in solid color, and then the plan in a paler one.
import ../rules/minutes { Span }
import ../rules/timeline { Timeline }
import ../today
import ./wording { Tone, span_text, time_text, title_of, tone_of }

pub view Ribbon() {
  (start, end) = (today.day.log.start, today.plan.end())

  if start >= end { return }

  hours = Span { start, end }

  <section class="panel ribbon" aria-label="The day at a glance">
    <div class="band" role="img" aria-label="The day from {span_text(hours)}">
      <div class="logged"><Blocks timeline={today.day.log} hours={hours}/></div>
      <div class="planned"><Blocks timeline={today.plan} hours={hours}/></div>
      if today.day.is_running() {
        <div class="needle" style.left="{percent(today.day.now() - start, hours)}%"></div>
      }
    </div>
    <HourMarks hours={hours}/>
    <ul class="legend">
      for tone in Tone.all {
        <li class="tone-{tone.name}"><span class="swatch"></span>{tone.label}</li>
      }
    </ul>
  </section>
}

view Blocks(timeline: Timeline, hours: Span) {
  for stretch in timeline.stretches() key stretch.span.start {
    title = title_of(stretch.activity, today.day.agenda)
    <div
      class="block tone-{tone_of(stretch.activity, today.day.agenda).name}"
      class.warm-up={stretch.activity is :warm_up(_)}
      style.left="{percent(stretch.span.start - hours.start, hours)}%"
      style.width="{percent(stretch.span.length(), hours)}%"
      data-tip="{title}, {span_text(stretch.span)}"
    >
      <span>{title}</span>
    </div>
  }
}

view HourMarks(hours: Span) {
  step = if hours.length() > 12 * 60 { 120 } else { 60 }

  <div class="hours" aria-hidden="true">
    for minute in hours.start..hours.end {
      if minute % step != 0 { continue }
      <span style.left="{percent(minute - hours.start, hours)}%">{time_text(minute)}</span>
    }
  </div>
}

fn percent(minutes: Int, hours: Span) -> F64 { F64(minutes) * 100.0 / F64(hours.length()) }
