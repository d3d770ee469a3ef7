// The dialog in which she says what some minutes really were.
import widgets/dialog
import ../rules/agenda { Agenda }
import ../rules/timeline { Activity, Stretch }
import ../today
import ./span_fields { SpanDraft, SpanFields }
import ./wording { time_text, title_of }

pub view Correction(stretch: Stretch, on.close) {
  var times = SpanDraft.of(stretch.span)
  var choices = choices_for(stretch.activity, today.day.agenda)
  var chosen = 0
  live log = today.day.log
  live is_outside_log =
    @times.span() is some(span) and (span.start < @log.start or span.end > @log.end())

  fn save() {
    entered = Stretch { span: @times.span() else return, activity: @choices[@chosen] }
    if entered != stretch { today.run(:correct(entered.span, entered.activity)) }
    on.close()
  }

  <dialog.Dialog aria-label="Correct the log" on.close={on.close()}>
    <form on.submit={save()}>
      <h2>"Correct the log"</h2>
      <p class="muted">
        "Did you work through a break, or leave without saying so? The rest that you're owed will follow."
      </p>
      <SpanFields times={edit @times}/>
      if @is_outside_log {
        <small class="danger" role="alert">
          "The log runs from {time_text(@log.start)} to {time_text(@log.end())}."
        </small>
      }
      <label>
        "It was really"
        <select value={edit @chosen}>
          for i, choice in @choices key i {
            <option value={i}>{title_of(choice, today.day.agenda)}</option>
          }
        </select>
      </label>
      <footer>
        <button type="button" on.click={on.close()}>"Cancel"</button>
        <button class="primary" disabled={@is_outside_log}>"Save"</button>
      </footer>
    </form>
  </dialog.Dialog>
}

// Lists everything that a minute could belong to, beginning with what has it now.
fn choices_for(current: Activity, agenda: Agenda) -> List<Activity> {
  var choices = agenda.listed_tasks().map(it => Activity.focus(it.id))
  choices.extend([:rest, :interruption])
  choices.append(agenda.listed_appointments().map(it => Activity.appointment(it.id)))
  choices.retain(it => it != current)
  choices.insert(0, current)
  choices
}
