// A pair of fields for when something starts and ends.
import time { TimeOfDay }
import ../rules/minutes { Span }
import ./wording { end_minute, start_minute, time_of_day }

pub data SpanDraft { start: TimeOfDay? = none, end: TimeOfDay? = none }

pub fn SpanDraft.of(span: Span) -> SpanDraft {
  SpanDraft { start: time_of_day(span.start), end: time_of_day(span.end) }
}

pub fn SpanDraft.span(self) -> Span? {
  (start, end) = (start_minute(try @start), end_minute(try @end))
  if start < end { Span { start, end } } else { none }
}

pub view SpanFields(edit times: SpanDraft) {
  <div class="fields">
    <label>"From" <input type="time" required value={edit @times.start}/></label>
    <label>"To" <input type="time" required value={edit @times.end}/></label>
  </div>
  if @times.start is not none and @times.end is not none and @times.span() is none {
    <small class="danger" role="alert">"It has to end after it starts."</small>
  }
}
