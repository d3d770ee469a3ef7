// The dialog that adds an appointment or edits one.
import unicode
import widgets/dialog
import ../rules/calendar { Appointment }
import ../today
import ./clock_notice { ClockNotice }
import ./span_fields { SpanDraft, SpanFields }

// `original` is none for a new appointment.
pub view AppointmentForm(original: Appointment?, on.close) {
  var title: Text = original?.title else ""
  var times = original.map(it => SpanDraft.of(it.span)) else SpanDraft {}
  var is_restful = original?.is_restful else false
  var is_daily = original?.daily is not none

  fn save() {
    span = @times.span() else return
    entered = Appointment {
      title: unicode.trim(@title),
      span,
      is_restful: @is_restful,
      daily: if @is_daily { span } else { none },
    }

    match original {
      some(opened) => if today.day.agenda.appointments.get(opened.id) is some(current) {
        today.change(:edit_appointment(current.edited(opened, entered)))
      }
      none => today.change(:add_appointment(entered))
    }

    on.close()
  }

  heading = if original is none { "New appointment" } else { "Edit appointment" }

  <dialog.Dialog aria-label={heading} on.close={on.close()}>
    <form on.submit={save()}>
      <h2>{heading}</h2>
      <label>
        "What is it?" <input required pattern=`.*\S.*` autocomplete="off" value={edit @title}/>
      </label>
      <ClockNotice/>
      <SpanFields times={edit @times}/>
      <label>
        <input type="checkbox" checked={edit @is_restful}/>"It counts as rest, as lunch does"
      </label>
      <label><input type="checkbox" checked={edit @is_daily}/>"It happens every day"</label>
      <footer>
        <button type="button" on.click={on.close()}>"Cancel"</button>
        <button class="primary">"Save"</button>
      </footer>
    </form>
  </dialog.Dialog>
}
