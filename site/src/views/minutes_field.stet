// The fields for a number of minutes. Each is tied to a Draft, which keeps whatever she has typed.
import editing { Draft }
import fields

// No range of minutes includes this.
const out_of_range = -1

// Once a form has been refused, this gives the range of T for as long as the text isn't in it.
pub fn refusal<T: fields.Fields + Owned>(typed: Draft<Int>, was_refused: Bool) -> Text? {
  if not was_refused { return none }

  // Text that's no whole number gets the same message as a number that's too small.
  range_message<T>(typed.value() else out_of_range)
}

// Returns the message in T's `where`, if the number breaks it. `T.of` wouldn't give that, but
// `fields.inspect` does. It takes a form's texts by field name, and a bare number's name is "".
fn range_message<T: fields.Fields + Owned>(minutes: Int) -> Text? {
  texts: Map<Text, Text> = Map.of_pairs([("", "{minutes}")])
  fields.inspect<T>(texts).filter_map(it => it.problem).first().map(it => "{it}")
}

pub view MinutesField(label: Str, edit typed: Draft<Int>, problem: Text?, hint: Str = "") {
  <label>
    {label}
    <MinutesInput label={label} typed={edit @typed} is_refused={problem is not none}/>
    <Problem problem={problem}/>
    if hint != "" { <small>{hint}</small> }
  </label>
}

pub view MinutesInput(label: Str, edit typed: Draft<Int>, is_refused: Bool) {
  <input
    aria-label={label}
    aria-invalid={is_refused}
    autofocus={is_refused}
    inputmode="numeric"
    value={edit @typed}
  />
}

pub view Problem(problem: Text?) {
  if problem is some(text) { <small class="danger" role="alert">{text}</small> }
}
