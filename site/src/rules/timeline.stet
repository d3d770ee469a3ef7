// A run of minutes, each of which has one activity. The log of what has happened is a timeline, and
// so is the plan for the rest of the day. There's no way to write a hole or an overlap in one.
import json { Json }
import ./calendar { AppointmentId, Calendar, is_free }
import ./minutes { Minute, Span, minutes_in_day }
import ./promised
import ./todo { TaskId }

// Only a plan has free time, and only a plan or the present minute has getting ready.
pub type Activity =
  | focus(TaskId)
  | warm_up(TaskId)
  | rest
  | appointment(AppointmentId)
  | interruption
  | free
  | get_ready(AppointmentId)

pub Activity is Json

// Returns the task that's being worked on. A warm-up belongs to its task.
pub fn Activity.task_id(self) -> TaskId? {
  match self {
    :focus(id) | :warm_up(id) => id
    :rest | :appointment(_) | :get_ready(_) | :interruption | :free => none
  }
}

pub fn Activity.is_work(self) -> Bool { @task_id() is not none }

// The log has no free time and no getting ready, which it keeps as rest and as the appointment.
pub fn Activity.as_logged(self) -> Activity {
  match self {
    :free => :rest
    :get_ready(id) => :appointment(id)
    :focus(_) | :warm_up(_) | :rest | :appointment(_) | :interruption => self
  }
}

// A booked minute goes to an appointment that's on just then, and a free one just before an
// appointment to getting ready for it. No other minute goes to either.
pub spec fn Activity.keeps(self, calendar: Calendar, minute: Int) -> Bool {
  match self {
    :appointment(id) => any it in calendar.appointments {
      it.id == id and not it.is_canceled and it.span.start <= minute < it.span.end
    }
    :get_ready(id) => is_free(calendar.appointments, minute)
      and any it in calendar.appointments { it.id == id and it.is_near(calendar.get_ready, minute) }
    else => calendar.is_clear(minute)
  }
}

pub data Timeline { start: Minute = 0, minutes: List<Activity> = [] }
  where start + minutes.size <= minutes_in_day

pub Timeline is Json

pub fn Timeline.end(self) -> Minute { @start + @minutes.size }

pub fn Timeline.minutes_of(self, activity: Activity) -> Size {
  @minutes.count(it => it == activity)
}

pub fn Timeline.minutes_on(self, task: TaskId) -> Size {
  @minutes.count(it => it.task_id() == task)
}

// The minutes of focus that a task has had by this time.
pub spec fn Timeline.focus_before(self, time: Int, task: TaskId) -> Int {
  focus_among_first(time - @start, @minutes, task)
}

pub spec fn focus_among_first(count: Int, minutes: [Activity], task: TaskId) -> Int {
  minutes[..max(0, min(count, minutes.size))].count(it => it == :focus(task))
}

// Whether the timeline has this minute, and gives it to some other activity.
pub fn Timeline.differs_at(self, minute: Minute, activity: Activity) -> Bool {
  claim result == any i, it in @minutes { @start + i == minute and it != activity }

  @start <= minute < @end() and @minutes[minute - @start] != activity
}

// Gives the minutes in `span` to another activity. Any that the timeline hasn't got are left out.
pub fn Timeline.reassign(edit self, span: Span, activity: Activity) {
  claim @start == old @start and @minutes.size == old @minutes.size
  claim every i, was in old @minutes {
    @minutes[i] == if span.has(@start + i) { activity } else { was }
  }

  for i in 0..@minutes.size {
    if span.has(@start + i) { @minutes[i] = activity }
  }
}

// Whenever a task stops within ten minutes of being begun, it has had all the time that it had
// `left`. She may go on with `current` for any time, since she's on it already or has picked it.
pub spec fn has_no_false_starts(
  minutes: [Activity],
  current: TaskId?,
  left: Map<TaskId, Size>,
) -> Bool {
  every begin in 0..minutes.size {
    if task_begun_at(minutes, begin, current) is some(id) {
      every end in begin + 1..min(begin + promised.shortest_period, minutes.size + 1) {
        minutes.get(end)?.task_id() == id
          or minutes[..end].count(it => it == :focus(id)) >= (left.get(id) else 0)
      }
    }
  }
}

pub spec fn task_begun_at(minutes: [Activity], i: Int, current: TaskId?) -> TaskId? {
  previous = if i == 0 { current } else { minutes[i - 1].task_id() }
  if minutes[i].task_id() == previous { none } else { minutes[i].task_id() }
}

// Whether a gap has opened by the end of these planned minutes, and has had nothing but the rest
// that she's owed. `was_opening` says whether that was so before the first of them.
pub spec fn is_opening_after(minutes: [Activity], was_opening: Bool) -> Bool {
  last = minutes.last() else return was_opening
  last is :appointment(_) | :get_ready(_)
    or (last == :rest and is_opening_after(minutes[..minutes.size - 1], was_opening))
}

pub data Stretch { span: Span, activity: Activity }

// Joins each run of minutes that have the same activity, which is how a timeline is shown.
pub fn Timeline.stretches(self) -> List<Stretch> {
  // The stretches cover the timeline from end to end, and each begins where the last one ended.
  claim result.is_empty() == @minutes.is_empty()
  claim if not result.is_empty() {
    result[0].span.start == @start and result[result.size - 1].span.end == @end()
  }

  claim every i in 1..result.size { result[i].span.start == result[i - 1].span.end }
  claim every stretch in result { stretch.span.end <= @end() }

  // Each one says what all of its minutes were.
  claim every stretch in result {
    every i, activity in @minutes {
      if stretch.span.has(@start + i) { activity == stretch.activity }
    }
  }

  var stretches = List<Stretch>(), start = @start
  for i, activity in @minutes {
    if @minutes.get(i + 1) == activity { continue }
    end = @start + i + 1
    stretches.push(Stretch { span: Span { start, end }, activity })
    start = end
  }

  stretches
}

pub data Totals { tasks: Size, breaks: Size, appointments: Size, interruptions: Size }

pub fn Timeline.totals(self) -> Totals {
  // No minute is left out or counted twice.
  claim result.tasks + result.breaks + result.appointments + result.interruptions == @minutes.size

  Totals {
    tasks: @minutes.count(it => it.is_work()),
    breaks: @minutes.count(it => it is :rest | :free),
    appointments: @minutes.count(it => it is :appointment(_) | :get_ready(_)),
    interruptions: @minutes.count(it => it is :interruption),
  }
}
