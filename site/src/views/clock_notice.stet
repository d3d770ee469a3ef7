// Says so while a running day's time isn't the device's.
import ../today
import ./wording { time_text }

pub view ClockNotice() {
  if not today.differs_from_device { return }

  // As an alert or a status, it would be read aloud again every minute.
  <p class="alert warning clock-notice" role="note">
    "This day keeps its own clock, by which it's {time_text(today.day.now())}. "
    "Your device's time differs, so enter times by the day's."
  </p>
}
