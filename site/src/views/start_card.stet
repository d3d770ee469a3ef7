// What's shown in the timer's place until the day starts.
import icons { Icon }
import ../today
import ./wording { end_minute, time_of_day }

pub view StartCard() {
  agenda = today.day.agenda

  <section class="panel hero stack tone-deep" aria-label="Start">
    <h2>"Fit your focus between the meetings."</h2>
    <p>
      "List your tasks and appointments, and press Start. Pacer saves the long gaps for "
      "concentration, fills the scraps with small tasks, and mends the plan when you're interrupted."
    </p>
    <div class="row">
      <button class="primary" disabled={obstacle() is not none} on.click={today.run(:start)}>
        <Icon name={icons.play}/>"Start the day"
      </button>
      <label class="row">
        "and finish by"
        <input
          type="time"
          style.width="auto"
          required
          value={time_of_day(agenda.ends_at)}
          on.change={today.change(:set_end(end_minute(value)))}
        />
      </label>
      <button class="end" on.click={today.open_sample()}>
        <Icon name={icons.fast_forward}/>"Watch a sample day"
      </button>
    </div>
    if obstacle() is some(reason) { <p class="muted" role="status">{reason}</p> }
  </section>
}

fn obstacle() -> Str? {
  if not today.day.has_time_left() {
    return "That time has passed. Choose a later one to work now."
  }

  if today.day.agenda.open_tasks().is_empty() { return "Add a task first." }
  none
}
