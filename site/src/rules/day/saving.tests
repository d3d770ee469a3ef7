import ../fixtures { small, started_day }

fn interrupted_thrice() -> Day {
  var day = started_day(60, [small("mail", 60)], [])
  for now in [1, 2, 2, 4] {
    for command in [Command.interrupt, :resume] { day.apply(command, now) }
  }

  day
}

const saved_interruptions = `"interrupted_at":4,"interrupted_earlier":[1,2]`

test "interruptions are saved as earlier versions read them, with each minute once" {
  expect json.encode(interrupted_thrice()).contains(saved_interruptions)
}

test "they're read from either of the fields that a saved day has for them" {
  (fields, minutes) = each(
    (saved_interruptions, "1 2 4"),
    (`"interrupted_at":4`, "4"),
    (`"interrupted_earlier":[1,2]`, "1 2"),
    (`"interrupted_earlier":[]`, ""),
  )
  day = json.decode<Day>(json.encode(interrupted_thrice()).replace(saved_interruptions, fields))
  expect [0, 1, 2, 3, 4].filter(it => day.was_interrupted_at(it)).map(it => "{it}").join(" ")
    == minutes
}
