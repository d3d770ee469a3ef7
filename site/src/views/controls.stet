// The timer's buttons and their keys. Each says something that only she can know.
import icons { Icon }
import widgets/shortcuts
import ../rules/calendar { Appointment, appointment_at }
import ../rules/cue { Cue }
import ../rules/day { Day }
import ../today
import ./undo

table Control        | label: Str       | keys: Str | is_primary: Bool {
  done               | "Done"           | "d"       | true
  begin              | "Start focusing" | "s"       | true
  come_back          | "I'm back"       | "s"       | true
  end_appointment    | "It's over"      | "o"       | true
  extend_appointment | "5 more minutes" | "m"       | false
  put_off_break      | "Work instead"   | "s"       | false
  interrupt          | "Interrupted"    | "i"       | false
  step_away          | "Step away"      | "a"       | false
}

var listener = shortcuts.Listener()

live offered = today.cue.map(cue => controls_for(cue, today.day)) else []

fn Control.icon(self) -> icons.Drawing {
  match self {
    :done | :end_appointment => icons.check
    :begin | :come_back => icons.play
    :extend_appointment => icons.plus
    :put_off_break => icons.skip_forward
    :interrupt => icons.zap
    :step_away => icons.coffee
  }
}

fn controls_for(cue: Cue, day: Day) -> List<Control> {
  match cue.phase {
    :focus | :warm_up => [:done, :interrupt, :step_away]
    :on_break if day.can_resume() => [:put_off_break, :interrupt]
    :on_break | :free => [:interrupt]
    :ready => [:begin, :interrupt]
    :get_ready => []
    :appointment => [:end_appointment, :extend_appointment]
    :interrupted => [:come_back, :step_away]
  }
}

fn press(control: Control) {
  day = today.day
  appointment = appointment_at(day.agenda.appointments, day.now())
  match control {
    :done => today.change(:tick(day.activity().task_id() else return))
    :begin | :come_back | :put_off_break => today.run(:resume)
    :end_appointment => end_now(appointment else return)
    :extend_appointment => today.change(:edit_appointment((appointment else return).extended(5)))
    :interrupt => today.run(:interrupt)
    :step_away => today.run(:step_away)
  }
}

fn end_now(appointment: Appointment) {
  ended = appointment.ended_at(today.day.now())
  undo.change("Ended {appointment.title}", :edit_appointment(ended), :edit_appointment(appointment))
}

pub fn press_key(event: KeyEvent) {
  // Holding D down would otherwise finish every task.
  if event.repeat { return }

  commands = @offered.map(it => shortcuts.Command { id: it, label: it.label, keys: it.keys })
  if @listener.press(event, commands) is some(control) { press(control) }
}

pub view Controls() {
  <div class="row controls" tabindex="-1">
    for control in @offered {
      // The second half of a double click is ignored, since it could finish the next task too.
      <button
        class.primary={control.is_primary}
        aria-keyshortcuts={control.keys}
        data-tip="Or press {control.keys.upper_ascii()}"
        on.click={if event.click_count <= 1 { press(control) }}
      >
        <Icon name={control.icon()}/>{control.label}
      </button>
    }
  </div>
}
