// How times, lengths and activities are written and colored.
import ../rules/todo { Task }

// Each of these has a class in style.css, such as tone-deep.
pub table Tone | label: Str {
  deep         | "Concentration"
  small        | "Small task"
  rest         | "Break"
  appointment  | "Appointment"
  interruption | "Interruption"
  free         | "Free"
}

pub fn task_tone(task: Task) -> Tone {
  if task.needs_concentration { :deep } else { :small }
}

pub fn length_text(minutes: Int) -> Text {
  if minutes < 60 { return "{minutes}m" }
  if minutes % 60 == 0 { "{minutes / 60}h" } else { "{minutes / 60}h {minutes % 60}m" }
}

expect [0, 59, 60, 125].map(length_text).join(", ") == "0m, 59m, 1h, 2h 5m"
