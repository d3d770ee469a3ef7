// The page's state: the saved day, brought up to date by the clock.
import json { Json }
import storage
import ./rules/agenda { Agenda, Change }
import ./rules/cue { Cue }
import ./rules/day { Command, Day }
import ./rules/minutes { Minute, at, minutes_in_day }
import ./rules/review { tomorrow }
import ./rules/sample

// `dawn` is when a started day's minute 0 was. It's fixed at the start, so the log counts real
// minutes even if the device changes its time zone. `number` counts the days before this one.
data Saved {
  day: Day,
  dawn: Moment = Moment.epoch(),
  number: Int = 0,
  // This is only true of what an earlier version of the page saved (rules/day/old_gaps.stet).
  has_old_gaps: Bool = true,
}

Saved is Json

// Each day numbers its tasks and appointments afresh, so whatever holds on to one has to know which
// day it's from.
pub type DayId = own(Int) | sample

live store = storage.slot("day", Saved { day: Day(Agenda()), has_old_gaps: false })

var clock = Clock.now()
var utc_offset = Window.utc_offset_minutes()

// While there's a sample day, it's shown and changed in place of hers. It's never saved.
var sample_day: Day? = none

pub live is_unreadable = @store.is_unreadable
pub live is_sample = @sample_day is not none
pub live id = if @is_sample { DayId.sample } else { :own(@store.value.number) }
pub live dawn = @store.value.dawn_at(@clock, @utc_offset)
pub live second = if @is_sample { @day.now() * 60 } else { (@clock - @dawn).ms() / 1000 }
pub live minute = minute_at(@clock, @dawn)

// Only her commands are saved. The minutes since the last one follow from it, so a tab that was
// closed or asleep catches up, and two tabs never race to save the same minute.
pub live day = @sample_day else @store.value.day_at(@minute)
pub live cue = Cue.of(@day)
pub live plan = @cue?.plan else @day.plan()

// The device's zone has changed since her day started, or its clock is behind her last press.
pub live differs_from_device = not @is_sample
  and @day.is_running()
  and (@minute < @day.now() or local_minute(@clock, @utc_offset) != @minute)

task tick {
  loop {
    await sleep(@clock.round_down(1s) + 1s - @clock)
    read_clock()
  }
}

// Saving an older day once brings the rest of its period under today's rules.
task upgrade_saved_day {
  run while @store.value.has_old_gaps and @store.value.day.mode == :working

  now = @clock
  @store.change(saved => saved.upgrade_at(minute_at(now, saved.dawn)))
}

fn read_clock() {
  @clock = Clock.now()
  @utc_offset = Window.utc_offset_minutes()
}

pub fn run(command: Command) {
  if edit @sample_day is some(shown) { return shown.apply(command, shown.now()) }
  run_on_own_day(command)
}

fn run_on_own_day(command: Command) {
  read_clock()
  (now, offset) = (@clock, @utc_offset)
  @store.change(saved => {
    saved.dawn = saved.dawn_at(now, offset)
    saved.upgrade_at(minute_at(now, saved.dawn))
    saved.day.apply(command, minute_at(now, saved.dawn))
  })
}

pub fn change(wanted: Change) { run(:change(wanted)) }

// Changes a day that may not be the one on show. Returns false if it's gone.
pub fn change_on(target: DayId, wanted: Change) -> Bool {
  match target {
    :own(number) if number == @store.value.number => run_on_own_day(:change(wanted))
    :sample if @is_sample => change(wanted)
    else => return false
  }

  true
}

// Another tab may have begun the new day already.
pub fn begin_new_day() {
  now = @clock
  @store.change(saved => {
    ended = saved.day_at(minute_at(now, saved.dawn))
    if ended.mode == :finished {
      saved = Saved { day: tomorrow(ended), number: saved.number + 1, has_old_gaps: false }
    }
  })
}

pub fn open_sample() { @sample_day = sample.new_day() }

pub fn close_sample() { @sample_day = none }

pub fn play_sample_minute() {
  if edit @sample_day is some(shown) { sample.play_minute(edit shown) }
}

fn Saved.upgrade_at(edit self, now: Minute) {
  if @has_old_gaps { @day.log_period_by_old_gaps(now) }
  @has_old_gaps = false
}

fn Saved.day_at(self, now: Minute) -> Day {
  var saved = copy self
  saved.upgrade_at(now)
  saved.day.advanced(now)
}

// A day that hasn't started is always the one that the clock is in.
fn Saved.dawn_at(self, now: Moment, offset: Int) -> Moment {
  if @day.mode != :planning { return @dawn }
  now.round_down(1m) - 1m * local_minute(now, offset)
}

fn local_minute(now: Moment, offset: Int) -> Minute { at(0, now.seconds() / 60 + offset) }

fn minute_at(now: Moment, since: Moment) -> Minute {
  ((now - since).ms() / 60_000).clamp(0, minutes_in_day)
}
