// The dialog in which she chooses her rhythm and when her day ends.
import editing { Draft }
import time { TimeOfDay }
import widgets/dialog
import ../rules/calendar { GetReadyLength }
import ../rules/edits { merged }
import ../rules/minutes { Minute }
import ../rules/pace { BreakLength, FocusLength, GapLength, Rhythm, WarmUpLength }
import ../today
import ./minutes_field { MinutesField, refusal }
import ./wording { end_minute, time_of_day }

// `rhythm` and `ends_at` are as they were when it opened.
pub view Settings(rhythm: Rhythm, ends_at: Minute, on.close) {
  var focus = Draft<Int>.of(rhythm.focus)
  var rest = Draft<Int>.of(rhythm.rest)
  var minimum_gap = Draft<Int>.of(rhythm.minimum_gap)
  var warm_up = Draft<Int>.of(rhythm.warm_up)
  var get_ready = Draft<Int>.of(rhythm.get_ready)
  var finish: TimeOfDay? = time_of_day(ends_at)
  var was_refused = false

  live new_end = @finish.map(it => merged(today.day.agenda.ends_at, ends_at, end_minute(it)))

  // A slip between AM and PM would otherwise end the day on the spot.
  live has_passed = today.day.is_running() and @new_end is some(end) and end <= today.day.now()

  fn entered_rhythm() -> Rhythm? {
    Rhythm {
      focus: try FocusLength.of(try @focus.value()),
      rest: try BreakLength.of(try @rest.value()),
      minimum_gap: try GapLength.of(try @minimum_gap.value()),
      warm_up: try WarmUpLength.of(try @warm_up.value()),
      get_ready: try GetReadyLength.of(try @get_ready.value()),
    }
  }

  fn save() {
    (some(entered), some(end)) = (entered_rhythm(), @new_end) else {
      @was_refused = true
      return
    }

    agenda = today.day.agenda
    for change in agenda.changes_for(agenda.rhythm.edited(rhythm, entered), end) {
      today.change(change)
    }

    on.close()
  }

  <dialog.Dialog aria-label="Your rhythm" on.close={on.close()}>
    <form on.submit={save()}>
      <h2>"Your rhythm"</h2>
      <div class="fields">
        <MinutesField
          label="Minutes of focus"
          typed={edit @focus}
          problem={refusal<FocusLength>(@focus, @was_refused)}
        />
        <MinutesField
          label="Minutes of break"
          typed={edit @rest}
          problem={refusal<BreakLength>(@rest, @was_refused)}
        />
      </div>
      <MinutesField
        label="Shortest gap for concentration"
        typed={edit @minimum_gap}
        problem={refusal<GapLength>(@minimum_gap, @was_refused)}
        hint="A gap of fewer minutes than this only gets small tasks."
      />
      <MinutesField
        label="Warm-up after an interruption"
        typed={edit @warm_up}
        problem={refusal<WarmUpLength>(@warm_up, @was_refused)}
        hint="The minutes that it takes you to get back into your work."
      />
      <MinutesField
        label="Get ready"
        typed={edit @get_ready}
        problem={refusal<GetReadyLength>(@get_ready, @was_refused)}
        hint="Work stops this many minutes before each appointment that isn't rest."
      />
      <label>
        "The day ends at"
        <input aria-label="The day ends at" type="time" required value={edit @finish}/>
        if today.day.mode != :planning {
          <small>"This is for today alone. Tomorrow keeps your usual end."</small>
        }
      </label>
      if @has_passed {
        <small class="danger" role="alert">"That time has passed."</small>
      }
      <footer>
        <button type="button" on.click={on.close()}>"Cancel"</button>
        <button class="primary" disabled={@has_passed}>"Save"</button>
      </footer>
    </form>
  </dialog.Dialog>
}
