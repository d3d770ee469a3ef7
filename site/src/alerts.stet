// Gets her attention when the clock moves her on to something else.
import browser
import json { Json }
import storage
import widgets/toasts
import ./rules/cue { Cue }
import ./rules/day { Day }
import ./rules/timeline { Activity }
import ./today
import ./views/timer { advice, headline }

data Choices { chimes: Bool = true, notifies: Bool = false }
Choices is Json

// `activity` tells apart two appointments or tasks that have the same title.
data Notice { title: Text, body: Text, activity: Activity? = none }

live choices = storage.slot("alerts", Choices {})
pub live chimes = @choices.value.chimes
pub live notifies = @choices.value.notifies

var audio: AudioContext? = none

live notice = current_notice()
var last_seen: (Int, Notice?)? = none

// A change that comes within a minute is her own doing, and needs no alert.
task watch {
  restart on today.minute, @notice

  (minute, before) = replace(edit @last_seen, (today.minute, @notice)) else return
  if minute != today.minute and before != @notice and @notice is some(news) { announce(news) }
}

fn current_notice() -> Notice? {
  if today.is_sample or today.day.mode == :planning { return none }

  cue = today.cue
    else return Notice { title: "That's the day", body: "See how your estimates did." }
  Notice.of(cue, today.day)
}

fn Notice.of(cue: Cue, day: Day) -> Notice {
  Notice { title: headline(cue, day), body: advice(cue, day), activity: cue.activity }
}

fn announce(news: Notice) {
  if @chimes { chime() }
  if @notifies and window.supports("Notification") and Notification.permission == :granted {
    // The tag makes each one replace the last. Some phones refuse these, and only chime.
    _ = Notification(news.title, body: news.body, tag: "pacer") catch _ { return }
  }
}

// Some browsers only let sound be switched on during a click, so each click calls this.
pub action prepare_sound() {
  restart if running

  if not @chimes or @notice is none { return }
  context = speaker() else return
  await context.resume()
}

fn speaker() -> AudioContext? {
  if @audio is none and window.supports("AudioContext") { @audio = AudioContext() }
  @audio
}

action chime() {
  restart if running

  // After a reload, the browser holds sound back until she uses the page. By then it's old news.
  context = speaker() else return
  asked_at = Clock.now()
  await context.resume()
  if Clock.now() - asked_at > 5s { return }

  for i, frequency in [659.25, 880.0] {
    start = context.current_time + F64(i) * 0.2
    tone = OscillatorNode(context, frequency: frequency)
    volume = GainNode(context)
    volume.gain.set_value_at_time(0.2, start)
    volume.gain.exponential_ramp_to_value_at_time(0.001, start + 1.5)
    tone.connect(volume)
    volume.connect(context.destination)
    tone.start(start)
    tone.stop(start + 1.5)
  }
}

pub fn set_chimes(is_on: Bool) {
  @choices.change(it => it.chimes = is_on)
  if is_on { chime() }
}

pub action set_notifies(is_on: Bool) {
  skip if running

  if is_on and not await is_allowed_to_notify() {
    return toasts.show("This browser isn't allowing notifications.", kind: :warning)
  }

  @choices.change(it => it.notifies = is_on)
}

fn is_allowed_to_notify() -> Bool {
  window.supports("Notification") and await Notification.request_permission() == :granted
}
