// The timer's buttons. Each says something that only she can know.
import icons { Icon }
import ../rules/calendar { appointment_at }
import ../rules/cue { Cue }
import ../rules/day { Command, Day }
import ../today

pub table Control    | label: Str       | is_primary: Bool {
  done               | "Done"           | true
  begin              | "Start focusing" | true
  come_back          | "I'm back"       | true
  end_appointment    | "It's over"      | true
  extend_appointment | "5 more minutes" | false
  put_off_break      | "Work instead"   | false
  interrupt          | "Interrupted"    | false
  step_away          | "Step away"      | false
}

fn Control.icon(self) -> icons.Drawing {
  match self {
    :done | :end_appointment => icons.check
    :begin | :come_back => icons.play
    :extend_appointment => icons.plus
    :put_off_break => icons.skip_forward
    :interrupt => icons.zap
    :step_away => icons.coffee
  }
}

pub fn controls_for(cue: Cue, day: Day) -> List<Control> {
  match cue.phase {
    :focus | :warm_up => [:done, :interrupt, :step_away]
    :on_break if day.can_resume() => [:put_off_break, :interrupt]
    :on_break | :free => [:interrupt]
    :ready => [:begin, :interrupt]
    :appointment => [:end_appointment, :extend_appointment]
    :interrupted => [:come_back, :step_away]
  }
}

fn Control.command(self, day: Day) -> Command? {
  appointment = appointment_at(day.agenda.appointments, day.now())
  match self {
    :done => :change(:set_status(try day.activity().task_id(), :done))
    :begin | :come_back | :put_off_break => :resume
    :end_appointment => :change(:edit_appointment((try appointment).ended_at(day.now())))
    :extend_appointment => :change(:edit_appointment((try appointment).extended(5)))
    :interrupt => :interrupt
    :step_away => :step_away
  }
}

pub fn press(control: Control) { today.run(control.command(today.day) else return) }

pub view Controls(cue: Cue) {
  <div class="row controls" tabindex="-1">
    for control in controls_for(cue, today.day) {
      // A double click's second half would finish the next task, or hit a button that has just
      // come.
      <button
        class.primary={control.is_primary}
        on.click={if event.click_count <= 1 { press(control) }}
      >
        <Icon name={control.icon()}/>{control.label}
      </button>
    }
  </div>
}
