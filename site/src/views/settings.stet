// The dialog in which she chooses her rhythm and when her day ends.
import time { TimeOfDay }
import widgets/dialog
import ../rules/calendar { GetReadyLength }
import ../rules/edits { merged }
import ../rules/minutes { Minute }
import ../rules/pace { BreakLength, FocusLength, GapLength, Rhythm, WarmUpLength }
import ../today
import ./wording { end_minute, time_of_day }

// `rhythm` and `ends_at` are as they were when it opened.
pub view Settings(rhythm: Rhythm, ends_at: Minute, on.close) {
  var focus: FocusLength? = rhythm.focus
  var rest: BreakLength? = rhythm.rest
  var minimum_gap: GapLength? = rhythm.minimum_gap
  var warm_up: WarmUpLength? = rhythm.warm_up
  var get_ready: GetReadyLength? = rhythm.get_ready
  var finish: TimeOfDay? = time_of_day(ends_at)

  live new_end = @finish.map(it => merged(today.day.agenda.ends_at, ends_at, end_minute(it)))

  // A slip between AM and PM would otherwise end the day on the spot.
  live has_passed = today.day.is_running() and @new_end is some(end) and end <= today.day.now()

  fn save() {
    (some(period), some(pause), some(gap), some(cost), some(early), some(end)) =
      (@focus, @rest, @minimum_gap, @warm_up, @get_ready, @new_end) else return
    entered = Rhythm {
      focus: period,
      rest: pause,
      minimum_gap: gap,
      warm_up: cost,
      get_ready: early,
    }

    // A later end is saved first and an earlier one last, so that her task isn't stopped in between
    // for lack of room.
    is_later = end > today.day.agenda.ends_at
    if is_later { today.change(:set_end(end)) }
    today.change(:set_rhythm(today.day.agenda.rhythm.edited(rhythm, entered)))
    if not is_later { today.change(:set_end(end)) }
    on.close()
  }

  <dialog.Dialog aria-label="Your rhythm" on.close={on.close()}>
    <form on.submit={save()}>
      <h2>"Your rhythm"</h2>
      <div class="fields">
        <label>"Minutes of focus" <input inputmode="numeric" required value={edit @focus}/></label>
        <label>"Minutes of break" <input inputmode="numeric" required value={edit @rest}/></label>
      </div>
      <label>
        "Shortest gap for concentration"
        <input
          aria-label="Shortest gap for concentration"
          inputmode="numeric"
          required
          value={edit @minimum_gap}
        />
        <small>"A gap of fewer minutes than this only gets small tasks."</small>
      </label>
      <label>
        "Warm-up after an interruption"
        <input
          aria-label="Warm-up after an interruption"
          inputmode="numeric"
          required
          value={edit @warm_up}
        />
        <small>"The minutes that it takes you to get back into your work."</small>
      </label>
      <label>
        "Get ready"
        <input aria-label="Get ready" inputmode="numeric" required value={edit @get_ready}/>
        <small>"Work stops this many minutes before each appointment that isn't rest."</small>
      </label>
      <label>
        "The day ends at"
        <input aria-label="The day ends at" type="time" required value={edit @finish}/>
        if today.day.mode != :planning {
          <small>"This is for today alone. Tomorrow keeps your usual end."</small>
        }
      </label>
      if @has_passed {
        <small class="danger" role="alert">"That time has passed."</small>
      }
      <footer>
        <button type="button" on.click={on.close()}>"Cancel"</button>
        <button class="primary" disabled={@has_passed}>"Save"</button>
      </footer>
    </form>
  </dialog.Dialog>
}
