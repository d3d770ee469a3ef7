// How times, lengths and activities are written and colored.
import locale
import time { TimeOfDay }
import ../rules/agenda { Agenda }
import ../rules/minutes { Minute, Span, at, minutes_in_day, on_clock }
import ../rules/timeline { Activity }
import ../rules/todo { Task }

// Each of these has a class in style.css, such as tone-deep.
pub table Tone | label: Str {
  deep         | "Concentration"
  small        | "Small task"
  rest         | "Break"
  appointment  | "Appointment"
  interruption | "Interruption"
  free         | "Free"
}

pub fn task_tone(task: Task) -> Tone {
  if task.needs_concentration { :deep } else { :small }
}

pub fn tone_of(activity: Activity, agenda: Agenda) -> Tone {
  match activity {
    :focus(id) | :warm_up(id) => task_tone(agenda.tasks[id])
    :rest => :rest
    :appointment(_) | :get_ready(_) => :appointment
    :interruption => :interruption
    :free => :free
  }
}

pub fn title_of(activity: Activity, agenda: Agenda) -> Text {
  match activity {
    :focus(id) => agenda.tasks[id].title
    :warm_up(id) => "Warm-up: {agenda.tasks[id].title}"
    :appointment(id) => agenda.appointments[id].title
    :get_ready(id) => "Get ready for {agenda.appointments[id].title}"
    :rest | :interruption | :free => tone_of(activity, agenda).label
  }
}

pub fn length_text(minutes: Int) -> Text {
  if minutes < 60 { return "{minutes}m" }
  if minutes % 60 == 0 { "{minutes / 60}h" } else { "{minutes / 60}h {minutes % 60}m" }
}

expect [0, 59, 60, 125].map(length_text).join(", ") == "0m, 59m, 1h, 2h 5m"

pub fn time_of_day(minute: Minute) -> TimeOfDay {
  (hour, past) = on_clock(minute)
  TimeOfDay { hour, minute: past, second: 0, ms: 0 }
}

pub fn start_minute(entered: TimeOfDay) -> Minute { at(entered.hour, entered.minute) }

// The day both starts and ends at 4:00.
pub fn end_minute(entered: TimeOfDay) -> Minute {
  if start_minute(entered) == 0 { minutes_in_day } else { start_minute(entered) }
}

pub fn time_text(minute: Minute) -> Text { locale.time(time_of_day(minute)) }

pub fn span_text(span: Span) -> Text { "{time_text(span.start)} to {time_text(span.end)}" }
