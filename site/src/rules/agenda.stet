// All that she has told the pacer about today. A task or an appointment is never deleted, but only
// marked, so the minutes that were logged to it always have an owner.
import json { Json }
import ./calendar { Appointment, Calendar }
import ./minutes { Minute, at }
import ./pace { Rhythm }
import ./timeline { Activity }
import ./todo { ListedStatus, Task, TaskId }

pub type Agenda {
  pub readonly tasks: List<Task> = [],
  pub readonly appointments: List<Appointment> = [],
  pub readonly rhythm: Rhythm = Rhythm {},
  pub readonly ends_at: Minute = at(17, 30),
}
  claim every i, task in @tasks { task.id == i }
  claim every i, appointment in @appointments { appointment.id == i }

pub Agenda is Json

pub fn Agenda.new() -> Agenda { Agenda {} }

pub type Change =
  | add_task(Task)
  | edit_task(opened: Task, entered: Task)
  | set_status(TaskId, ListedStatus)
  | remove_task(TaskId)
  | tick(TaskId)
  | untick(TaskId)
  | reorder(List<TaskId>)
  | add_appointment(Appointment)
  | edit_appointment(Appointment)
  | set_rhythm(Rhythm)
  | set_end(Minute)

// The rules are said of the agenda, so it has to hold what she entered, and lose nothing else.
pub spec fn Agenda.follows_from(self, before: Agenda, change: Change) -> Bool {
  has_new_entry = match change {
    :add_task(task) => @tasks.get(before.tasks.size) is some(added)
      and added == Task { ..task, id: added.id, rank: added.rank }
    :add_appointment(it) => @appointments.get(before.appointments.size) is some(added)
      and added == Appointment { ..it, id: added.id }
    else => true
  }

  keeps_tasks = every id, was in before.tasks {
    @tasks.get(id) is some(task)
      and task == match change {
        :edit_task(opened, entered) if opened.id == id => was.after_saving(opened, entered)
        :set_status(changed, status) if changed == id => Task { ..was, status, is_cleared: false }
        :remove_task(changed) if changed == id and was.status == :done => Task {
          ..was,
          is_cleared: true,
        }
        :remove_task(changed) if changed == id => Task {
          ..was,
          status: :removed,
          is_cleared: false,
        }
        :tick(changed) if changed == id and was.status != :done => Task {
          ..was,
          status: :done,
          before_done: was.status,
        }
        :untick(changed) if changed == id and was.status == :done => Task {
          ..was,
          status: if was.is_cleared { :removed } else { was.before_done },
        }
        :reorder(_) => Task { ..was, rank: task.rank }
        else => was
      }
  }

  keeps_appointments = every id, was in before.appointments {
    @appointments.get(id) == if change is :edit_appointment(it) and it.id == id { it } else { was }
  }

  rhythm = if change is :set_rhythm(chosen) { chosen } else { before.rhythm }
  end = if change is :set_end(chosen) { chosen } else { before.ends_at }
  has_new_entry and keeps_tasks and keeps_appointments and @rhythm == rhythm and @ends_at == end
}

// A change to something that isn't there does nothing, since another tab may have begun a new day.
pub fn Agenda.apply(edit self, change: Change) {
  claim @tasks.size == old @tasks.size + if change is :add_task(_) { 1 } else { 0 }
  claim @appointments.size
    == old @appointments.size + if change is :add_appointment(_) { 1 } else { 0 }
  claim @follows_from(old self, change)

  match change {
    :add_task(task) => @tasks.push(Task { ..task, id: @tasks.size, rank: @tasks.size })
    :edit_task(opened, entered) => if edit @tasks.get(opened.id) is some(task) {
      task = task.edited(opened, entered)
    }
    :set_status(id, status) => if edit @tasks.get(id) is some(task) { task.set_status(status) }
    :remove_task(id) => if edit @tasks.get(id) is some(task) { task.remove() }
    :tick(id) => if edit @tasks.get(id) is some(task) { task.tick() }
    :untick(id) => if edit @tasks.get(id) is some(task) { task.untick() }
    :reorder(ids) => for rank, id in ids {
      if edit @tasks.get(id) is some(task) { task.rank = rank }
    }
    :add_appointment(added) => @appointments.push(Appointment { ..added, id: @appointments.size })
    :edit_appointment(edited) => if edited.id < @appointments.size {
      @appointments[edited.id] = edited
    }
    :set_rhythm(rhythm) => @rhythm = rhythm
    :set_end(minute) => @ends_at = minute
  }
}

// Returns the changes that save both a rhythm and the day's end. A later end goes first and an
// earlier one last, so that her task isn't stopped in between for lack of room.
pub fn Agenda.changes_for(self, rhythm: Rhythm, end: Minute) -> List<Change> {
  if end > @ends_at {
    [:set_end(end), :set_rhythm(rhythm)]
  } else {
    [:set_rhythm(rhythm), :set_end(end)]
  }
}

// Whether a minute that has passed can belong to this activity.
pub fn Agenda.can_log(self, activity: Activity) -> Bool {
  claim result
    == (activity is :rest | :interruption
      or (activity.task_id() is some(task) and @tasks.get(task)?.id == task)
      or (activity is :appointment(booked) and @appointments.get(booked)?.id == booked))

  match activity {
    :focus(id) | :warm_up(id) => id < @tasks.size
    :appointment(id) => id < @appointments.size
    :rest | :interruption => true
    :free | :get_ready(_) => false
  }
}

pub fn Agenda.calendar(self) -> Calendar {
  claim result.appointments == @appointments and result.get_ready == @rhythm.get_ready

  Calendar { appointments: @appointments, get_ready: @rhythm.get_ready }
}

pub fn Agenda.listed_tasks(self) -> List<Task> {
  @tasks.filter(task => not task.is_removed()).sorted_by(task => task.rank)
}

pub fn Agenda.open_tasks(self) -> List<Task> {
  claim every task in result { @tasks.get(task.id) == task and task.status == :open }
  claim every task in @tasks {
    if task.status == :open { result.has(task) }
  }

  claim every i in 1..result.size { result[i - 1].rank <= result[i].rank }

  @listed_tasks().filter(task => task.status == :open)
}

pub fn Agenda.listed_appointments(self) -> List<Appointment> {
  @appointments.filter(it => not it.is_canceled).sorted_by(it => it.span.start)
}
