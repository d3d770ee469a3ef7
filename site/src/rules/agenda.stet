// All that she has told the pacer about today. A task or an appointment is never deleted, but only
// marked, so the minutes that were logged to it always have an owner.
import json { Json }
import ./calendar { Appointment }
import ./minutes { Minute, at }
import ./pace { Rhythm }
import ./timeline { Activity }
import ./todo { Status, Task, TaskId }

pub type Agenda {
  pub readonly tasks: List<Task> = [],
  pub readonly appointments: List<Appointment> = [],
  pub readonly rhythm: Rhythm = Rhythm {},
  pub readonly ends_at: Minute = at(17, 30),
}
  claim every i, task in @tasks { task.id == i }
  claim every i, appointment in @appointments { appointment.id == i }

pub Agenda is Json

pub fn Agenda.new() -> Agenda { Agenda {} }

pub type Change =
  | add_task(Task)
  | edit_task(Task)
  | set_status(TaskId, Status)
  | reorder(List<TaskId>)
  | add_appointment(Appointment)
  | edit_appointment(Appointment)
  | set_rhythm(Rhythm)
  | set_end(Minute)

// A change to something that isn't there does nothing, since another tab may have begun a new day.
pub fn Agenda.apply(edit self, change: Change) {
  claim @tasks.size >= old @tasks.size and @appointments.size >= old @appointments.size

  match change {
    :add_task(task) => @tasks.push(Task { ..task, id: @tasks.size, rank: @tasks.size })
    :edit_task(edited) => if edit @tasks.get(edited.id) is some(task) {
      task = Task { ..edited, status: task.status, rank: task.rank }
    }
    :set_status(id, status) => if edit @tasks.get(id) is some(task) { task.status = status }
    :reorder(ids) => for rank, id in ids {
      if edit @tasks.get(id) is some(task) { task.rank = rank }
    }
    :add_appointment(added) => @appointments.push(Appointment { ..added, id: @appointments.size })
    :edit_appointment(edited) => if edited.id < @appointments.size {
      @appointments[edited.id] = edited
    }
    :set_rhythm(rhythm) => @rhythm = rhythm
    :set_end(minute) => @ends_at = minute
  }
}

// Whether a minute that has passed can belong to this activity.
pub fn Agenda.can_log(self, activity: Activity) -> Bool {
  match activity {
    :focus(id) | :warm_up(id) => id < @tasks.size
    :appointment(id) => id < @appointments.size
    :rest | :interruption => true
    :free => false
  }
}

pub fn Agenda.listed_tasks(self) -> List<Task> {
  @tasks.filter(task => task.status != :removed).sorted_by(task => task.rank)
}

pub fn Agenda.open_tasks(self) -> List<Task> {
  claim every task in result { @tasks.get(task.id) == task and task.status == :open }

  @listed_tasks().filter(task => task.status == :open)
}

pub fn Agenda.listed_appointments(self) -> List<Appointment> {
  @appointments.filter(it => not it.is_canceled).sorted_by(it => it.span.start)
}
