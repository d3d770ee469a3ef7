// Says that the day on show is the sample, and plays it.
import icons { Icon }
import ../today
import ./wording { time_text }

const time_per_minute = 150ms

pub view SampleBar() {
  var is_playing = true

  task play {
    run while @is_playing and today.day.is_running()

    loop {
      await sleep(time_per_minute)
      today.play_sample_minute()
    }
  }

  <section class="sample" aria-label="Sample">
    <strong class="clock">{time_text(today.day.now())}</strong>
    <p>"This is a sample day, sped up. Pause to try the buttons. Your own day isn't touched."</p>
    if today.day.is_running() {
      <button on.click={@is_playing = not @is_playing}>
        if @is_playing {
          <Icon name={icons.pause}/>"Pause"
        } else {
          <Icon name={icons.play}/>"Play"
        }
      </button>
    }
    <button on.click={today.close_sample()}>"Leave the sample"</button>
  </section>
}
