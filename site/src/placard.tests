import test_tabs { css }
import ./visit { Visit }

with test_tabs

test "a food can be chosen while another finger holds the stem" {
  set_time_limit(480s)
  var visit = Visit()
  visit.press(visit.neck())
  visit.tab.finger_down("Sea fireflies", 20.0, 20.0, finger: 2)
  visit.tab.finger_up(finger: 2)
  expect visit.tab.texts(css("[aria-pressed=true]")) == ["Sea fireflies"]
}
