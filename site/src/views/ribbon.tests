import test_tabs { BrowserTab, css }
import ../steps { come_back_after, open_planned_day, open_started_day }

with test_tabs

// Reads where each match starts and how wide it is, in minutes of a day that has 510.
fn measure(tab: BrowserTab, selector: Str) -> List<(F64, F64)> {
  band = tab.bounding_box(css(".band"))
  scale = 510.0 / band.width
  tab.bounding_boxes(css(selector))
    .map(box => (((box.x - band.x) * scale).round(), (box.width * scale).round()))
}

test "the ribbon draws the plan and the hours to scale" {
  tab = open_planned_day()
  expect measure(tab, ".planned .tone-deep") == [(30.0, 50.0), (90.0, 20.0)]
  expect measure(tab, ".planned .tone-appointment") == [(20.0, 10.0), (120.0, 60.0)]
  expect tab.texts(css(".hours span"))[2] == "11:00 AM"
  expect measure(tab, ".hours span")[2].0 == 120.0
  expect tab.attribute(css(".planned .tone-small"), "data-tip") == "Mail, 9:00 AM to 9:15 AM"
}

test "the ribbon draws the log up to the needle, and the plan after it" {
  var tab = open_started_day()
  come_back_after(edit tab, 70m)
  expect measure(tab, ".logged .block") == [(0.0, 50.0), (50.0, 20.0)]
  expect measure(tab, ".planned .tone-deep") == [(70.0, 20.0)]
  expect tab.bounding_box(css(".needle")).overlaps(tab.bounding_box(css(".logged .tone-rest")))
  expect tab.bounding_box(css(".needle")).overlaps(tab.bounding_box(css(".planned .tone-deep")))
}
