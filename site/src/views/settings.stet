// The dialog in which she chooses her rhythm and when her day ends.
import time { TimeOfDay }
import widgets/dialog
import ../rules/calendar { GetReadyLength }
import ../rules/pace { BreakLength, FocusLength, GapLength, Rhythm, WarmUpLength }
import ../today
import ./wording { end_minute, time_of_day }

pub view Settings(on.close) {
  var focus: FocusLength? = today.day.agenda.rhythm.focus
  var rest: BreakLength? = today.day.agenda.rhythm.rest
  var minimum_gap: GapLength? = today.day.agenda.rhythm.minimum_gap
  var warm_up: WarmUpLength? = today.day.agenda.rhythm.warm_up
  var get_ready: GetReadyLength? = today.day.agenda.rhythm.get_ready
  var finish: TimeOfDay? = time_of_day(today.day.agenda.ends_at)

  // A slip between AM and PM would otherwise end the day on the spot.
  live has_passed =
    today.day.is_running() and @finish is some(end) and end_minute(end) <= today.day.now()

  fn save() {
    (some(period), some(pause), some(gap), some(cost), some(early), some(end)) =
      (@focus, @rest, @minimum_gap, @warm_up, @get_ready, @finish) else return

    // A later end is saved first and an earlier one last, so that her task isn't stopped in between
    // for lack of room.
    is_later = end_minute(end) > today.day.agenda.ends_at
    if is_later { today.change(:set_end(end_minute(end))) }
    today.change(:set_rhythm(Rhythm {
      focus: period,
      rest: pause,
      minimum_gap: gap,
      warm_up: cost,
      get_ready: early,
    }))

    if not is_later { today.change(:set_end(end_minute(end))) }
    on.close()
  }

  <dialog.Dialog aria-label="Your rhythm" on.close={on.close()}>
    <form on.submit={save()}>
      <h2>"Your rhythm"</h2>
      <div class="fields">
        <label>"Minutes of focus" <input inputmode="numeric" required value={edit @focus}/></label>
        <label>"Minutes of break" <input inputmode="numeric" required value={edit @rest}/></label>
      </div>
      <label>
        "Shortest gap for concentration"
        <input
          aria-label="Shortest gap for concentration"
          inputmode="numeric"
          required
          value={edit @minimum_gap}
        />
        <small>"A gap of fewer minutes than this only gets small tasks."</small>
      </label>
      <label>
        "Warm-up after an interruption"
        <input
          aria-label="Warm-up after an interruption"
          inputmode="numeric"
          required
          value={edit @warm_up}
        />
        <small>"The minutes that it takes you to get back into your work."</small>
      </label>
      <label>
        "Get ready"
        <input aria-label="Get ready" inputmode="numeric" required value={edit @get_ready}/>
        <small>"Work stops this many minutes before each appointment that isn't rest."</small>
      </label>
      <label>
        "The day ends at"
        <input aria-label="The day ends at" type="time" required value={edit @finish}/>
        if today.day.mode != :planning {
          <small>"This is for today alone. Tomorrow keeps your usual end."</small>
        }
      </label>
      if @has_passed {
        <small class="danger" role="alert">"That time has passed."</small>
      }
      <footer>
        <button type="button" on.click={on.close()}>"Cancel"</button>
        <button class="primary" disabled={@has_passed}>"Save"</button>
      </footer>
    </form>
  </dialog.Dialog>
}
