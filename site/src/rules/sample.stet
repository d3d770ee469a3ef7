// A made-up day, and a made-up worker who goes through it, to show what the page does.
import ./agenda { Agenda }
import ./calendar { Appointment }
import ./cue { Cue }
import ./day { Command, Day }
import ./minutes { Span, at }
import ./todo { Task }

const tasks: List<Task> = [
  Task { title: "Draft the grant proposal", estimate: 100, needs_concentration: true },
  Task {
    title: "Review Sam's design",
    estimate: 50,
    needs_concentration: true,
    not_before: at(14, 30),
  },
  Task { title: "Answer email", estimate: 20 },
  Task { title: "Update the slides", estimate: 25 },
  Task { title: "File expenses", estimate: 15, due_by: at(11, 30) },
  Task { title: "Book the train", estimate: 10 },
]

// How long each of those tasks turns out to take.
const true_lengths = [122, 41, 23, 34, 15, 7]

const appointments: List<Appointment> = [
  Appointment { title: "Stand-up", span: Span { start: at(9, 30), end: at(9, 45) } },
  Appointment {
    title: "Lunch",
    span: Span { start: at(12, 0), end: at(12, 45) },
    is_restful: true,
  },
  Appointment { title: "Client call", span: Span { start: at(13, 20), end: at(14, 10) } },
]

// The first of these leaves too little time before lunch to go back to the proposal.
const interruptions = [at(11, 8), at(15, 25)]
const interruption_length = 14

pub fn new_day() -> Day {
  var agenda = Agenda()
  agenda.apply(:set_end(at(17, 0)))
  for task in tasks { agenda.apply(:add_task(task)) }
  for appointment in appointments { agenda.apply(:add_appointment(appointment)) }
  var day = Day(agenda)
  day.apply(:start, at(9, 0))
  day
}

pub fn play_minute(edit day: Day) {
  if not day.has_time_left() { return }

  day.advance(day.now() + 1)
  if next_move(day) is some(command) { day.apply(command, day.now()) }
}

fn next_move(day: Day) -> Command? {
  cue = try Cue.of(day)
  if interruptions.has(day.now()) { return :interrupt }
  if cue.activity is :focus(id) {
    // A task that a visitor has added takes as long as they said.
    length = true_lengths.get(id) else day.agenda.tasks[id].estimate
    if day.log.minutes_of(cue.activity) >= length { return :change(:tick(id)) }
  }

  match cue.phase {
    :ready => :resume
    :interrupted if day.now() - cue.since >= interruption_length => :resume
    else => none
  }
}

test "the made-up worker gets through her list, in spite of two interruptions" {
  var day = new_day()
  while day.is_running() { play_minute(edit day) }
  expect day.agenda.open_tasks().is_empty()
  expect day.log.totals().interruptions == 28
  expect day.log.totals().tasks == 242 + 2 * 5

  // The expenses wait for one period of the proposal, and no longer.
  expect day.log.minutes.find(:focus(4)) == at(10, 45) - at(9, 0)
}
