// The fields for a number of minutes. Each is tied to a Draft, which keeps whatever she has typed.
import editing { Draft }
import fields

// Once a form has been refused, this gives the range of T for as long as the text isn't in it.
pub fn refusal<T: fields.Fields + Owned>(typed: Draft<Int>, was_refused: Bool) -> Text? {
  if not was_refused { return none }

  // Text that's no whole number gets the same message as a number that's too small.
  minutes: Map<Text, Text> = Map.of_pairs([("", "{typed.value() else -1}")])
  fields.inspect<T>(minutes).filter_map(it => it.problem).first().map(it => "{it}")
}

pub view MinutesField(label: Str, edit typed: Draft<Int>, problem: Text?, hint: Str = "") {
  <label>
    {label}
    <MinutesInput label={label} typed={edit @typed} is_refused={problem is not none}/>
    <Problem problem={problem}/>
    if hint != "" { <small>{hint}</small> }
  </label>
}

pub view MinutesInput(label: Str, edit typed: Draft<Int>, is_refused: Bool) {
  <input
    aria-label={label}
    aria-invalid={is_refused}
    autofocus={is_refused}
    inputmode="numeric"
    value={edit @typed}
  />
}

pub view Problem(problem: Text?) {
  if problem is some(text) { <small class="danger" role="alert">{text}</small> }
}
