import shading { vec2 }
import test_tabs { css }
import ./visit { Visit }

with test_tabs

test "a food can be chosen while another finger holds the stem" {
  set_time_limit(480s)
  var visit = Visit()
  visit.press(visit.neck())
  visit.tab.finger_down("Sea fireflies", 20.0, 20.0, finger: 2)
  visit.tab.finger_up(finger: 2)
  expect visit.tab.texts(css("[aria-pressed=true]")) == ["Sea fireflies"]
}

type Touch = click | key | tap | smudge

test "every button answers a mouse, a key and a finger, whoever else is at the glass" {
  set_time_limit(480s)
  var visit = Visit()
  tab = visit.tab
  tab.set_gpu_drawing(false)
  buttons = tab.texts(css("button"))
  expect buttons.size == 3
  for other in [none, some(visit.neck()), some(vec2(-55, 15))] {
    if other is some(at) { visit.press(at, finger: 2) }
    for touch in Touch.all {
      for button in buttons {
        match touch {
          :click => tab.click(button)
          :key => tab.press_in(button, "enter")
          :tap | :smudge => {
            tab.finger_down(button, 20.0, 20.0)
            if touch == :smudge { tab.finger_move(button, 45.0, 20.0) }
            tab.finger_up()
          }
        }

        expect tab.texts(css("[aria-pressed=true]")) == [button]
      }
    }

    if other is not none { visit.lift(finger: 2) }
  }
}

test "two fingers that spread on the buttons don't zoom the page" {
  set_time_limit(480s)
  tab = Visit().tab
  title = tab.bounding_box(css("h1"))
  tab.finger_down("Copepods", 10.0, 20.0, finger: 1)
  tab.finger_down("Krill", 50.0, 20.0, finger: 2)
  tab.finger_move("Copepods", -200.0, -100.0, finger: 1)
  expect tab.bounding_box(css("h1")) == title
}
