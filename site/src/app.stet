import widgets/dialog
import widgets/toasts
import widgets/tooltips
import ./alerts
import ./today
import ./views/appointment_list { AppointmentList }
import ./views/clock_notice { ClockNotice }
import ./views/controls
import ./views/evening { Evening }
import ./views/forms { OpenForm }
import ./views/masthead { Masthead }
import ./views/ribbon { Ribbon }
import ./views/sample_bar { SampleBar }
import ./views/schedule { Schedule }
import ./views/start_card { StartCard }
import ./views/task_list { TaskList }
import ./views/timer { Timer }

view Page() {
  <div
    class="page"
    role="presentation"
    on.click={alerts.prepare_sound()}
    on.keydown={controls.press_key(event)}
  >
    <Masthead/>
    <main class="pile" key={today.is_sample}>
      if today.is_unreadable {
        <p class="alert warning" role="alert">
          "Your saved day can't be read. Your next change will replace it."
        </p>
      }
      if today.is_sample { <SampleBar/> }
      <ClockNotice/>
      <Ribbon/>
      if today.day.mode == :finished { <Evening/> } else { <Desk/> }
    </main>
    <OpenForm/>
    <dialog.ConfirmDialog/>
    <toasts.ToastList/>
    <tooltips.Tooltips/>
  </div>
}

view Desk() {
  <div class="desk">
    if today.cue is some(cue) { <Timer cue={cue}/> } else { <StartCard/> }
    <div class="pile">
      <TaskList/>
      <AppointmentList/>
    </div>
    <Schedule/>
  </div>
}
