// The dialog that's open on a task, an appointment, the log or her rhythm. The page draws it, and
// not the screen that opened it, since the clock can replace that screen while she's typing.
import ../rules/calendar { Appointment }
import ../rules/minutes { Minute }
import ../rules/pace { Rhythm }
import ../rules/timeline { Stretch }
import ../rules/todo { Task }
import ../today { DayId }
import ./appointment_form { AppointmentForm }
import ./correction { Correction }
import ./settings { Settings }
import ./task_form { EditTask }

// Each holds what it opened with, so that a save can tell what she has changed.
pub type Form =
  | task(Task)
  | new_appointment
  | appointment(Appointment)
  | correction(Stretch)
  | settings(Rhythm, ends_at: Minute)

var opened: (DayId, Form)? = none

pub fn open(form: Form) { @opened = (today.id, form) }

fn close() { @opened = none }

pub view OpenForm() {
  (id, form) = @opened else return

  if id != today.id { return }

  match form {
    :task(task) => <EditTask key={task.id} task={task} on.close={close()}/>
    :new_appointment => <AppointmentForm key="new" original={none} on.close={close()}/>
    :appointment(it) => <AppointmentForm key={it.id} original={it} on.close={close()}/>
    :correction(it) => <Correction key={it.span.start} stretch={it} on.close={close()}/>
    :settings(rhythm, ends_at) => <Settings rhythm={rhythm} ends_at={ends_at} on.close={close()}/>
  }
}
