// Today's fixed appointments.
import icons { Icon }
import widgets/menus
import ../rules/calendar { Appointment }
import ../today
import ./forms
import ./undo
import ./wording { span_text }

pub view AppointmentList() {
  live appointments = today.day.agenda.listed_appointments()

  <section class="panel appointments tone-appointment" aria-label="Appointments" tabindex="-1">
    <header>
      <h2>"Appointments"</h2>
      <button class="small" aria-label="Add appointment" on.click={forms.open(:new_appointment)}>
        <Icon name={icons.plus}/>"Add"
      </button>
    </header>
    if @appointments.is_empty() {
      <p class="muted">"Add your calls, meetings and lunch, and the work will go round them."</p>
    } else {
      <ul class="list">
        for appointment in @appointments { <li><AppointmentRow appointment={appointment}/></li> }
      </ul>
    }
  </section>
}

view AppointmentRow(appointment: Appointment) {
  <div class="entry">
    <div class="entry-text">
      <span class="title">{appointment.title}</span>
      <small>
        <span class="swatch"></span>
        {span_text(appointment.span)}
        if appointment.is_restful { " · counts as rest" }
        if appointment.daily is not none { " · daily" }
      </small>
    </div>
    <menus.Menu class="ghost icon small" aria-label="Options for {appointment.title}">
      view label() { <Icon name={icons.ellipsis}/> }
      <menus.MenuItem on.click={forms.open(:appointment(appointment))}>"Edit"</menus.MenuItem>
      <menus.MenuItem on.click={remove(appointment)}>"Remove"</menus.MenuItem>
    </menus.Menu>
  </div>
}

fn remove(appointment: Appointment) {
  undo.change(
    "Removed {appointment.title}",
    :edit_appointment(appointment.removed()),
    :edit_appointment(appointment),
  )
}
