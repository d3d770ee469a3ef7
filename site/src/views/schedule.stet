// The plan and the log, as lists.
import icons { Icon }
import widgets/tabs
import ../rules/timeline { Stretch }
import ../today
import ./forms
import ./wording { length_text, time_text, title_of, tone_of }

table Side | label: Str {
  plan     | "Coming up"
  log      | "So far"
}

pub view Schedule() {
  var side = Side.plan

  <section class="panel stack" aria-label="Schedule">
    <tabs.Tabs
      id="sides"
      aria-label="Schedule"
      items={Side.all}
      selected={@side}
      on.select={@side = value}
    >
      view label(tab) { {tab.label} }
    </tabs.Tabs>
    <tabs.Panel id="sides" class="stack">
      match @side {
        :plan => <PlanList/>
        :log => <LogList/>
      }
    </tabs.Panel>
  </section>
}

view PlanList() {
  <p class="muted">
    if today.day.has_time_left() {
      "{length_text(today.plan.totals().tasks)} of focus before {time_text(today.plan.end())}"
    } else {
      "There's no time left to plan today."
    }
  </p>
  <ol class="stretches schedule">
    for stretch in today.plan.stretches() key stretch.span.end { <StretchRow stretch={stretch}/> }
  </ol>
}

pub view LogList() {
  elapsed = today.day.log.minutes.size

  <p class="muted">
    if elapsed == 0 {
      "Each minute will be listed here once it has passed."
    } else {
      "All {length_text(elapsed)} accounted for. Correct anything that isn't what happened."
    }
  </p>
  <ol class="stretches log" tabindex="-1">
    for stretch in today.day.log.stretches() key stretch.span.start {
      <StretchRow stretch={stretch}>
        <button
          class="ghost icon small"
          aria-label="Correct {time_text(stretch.span.start)}"
          on.click={forms.open(:correction(stretch))}
        >
          <Icon name={icons.pencil}/>
        </button>
      </StretchRow>
    }
  </ol>
}

view StretchRow(stretch: Stretch, children: view()) {
  <li class="entry stretch tone-{tone_of(stretch.activity, today.day.agenda).name}">
    <span class="when">{time_text(stretch.span.start)}</span>
    <span class="entry-text what">{title_of(stretch.activity, today.day.agenda)}</span>
    <span class="muted number">{length_text(stretch.span.length())}</span>
    children()
  </li>
}
