import shading { vec2 }
import test_tabs { css }
import ./report { Mood }
import ./visit { Visit }

with test_tabs

test "a food can be chosen while another finger holds the stem" {
  set_time_limit(480s)
  var visit = Visit()
  visit.press(visit.neck())
  visit.tab.finger_down("Sea fireflies", 20.0, 20.0, finger: 2)
  visit.tab.finger_up(finger: 2)
  expect visit.tab.texts(css("[aria-pressed=true]")) == ["Sea fireflies"]
}

type Touch = click | key | tap | smudge

test "every button answers a mouse, a key and a finger, whoever else is at the glass" {
  set_time_limit(480s)
  var visit = Visit()
  tab = visit.tab
  tab.set_gpu_drawing(false)
  buttons = tab.texts(css("button"))
  expect buttons.size == 3
  for other in [none, some(visit.neck()), some(vec2(-55, 15))] {
    if other is some(at) { visit.press(at, finger: 2) }
    for touch in Touch.all {
      for button in buttons {
        match touch {
          :click => tab.click(button)
          :key => tab.press_in(button, "enter")
          :tap | :smudge => {
            tab.finger_down(button, 20.0, 20.0)
            if touch == :smudge { tab.finger_move(button, 45.0, 20.0) }
            tab.finger_up()
          }
        }

        expect tab.texts(css("[aria-pressed=true]")) == [button]
      }
    }

    if other is not none { visit.lift(finger: 2) }
  }
}

test "two fingers that spread on the buttons don't zoom the page" {
  set_time_limit(480s)
  tab = Visit().tab
  title = tab.bounding_box(css("h1"))
  tab.finger_down("Copepods", 10.0, 20.0, finger: 1)
  tab.finger_down("Krill", 50.0, 20.0, finger: 2)
  tab.finger_move("Copepods", -200.0, -100.0, finger: 1)
  expect tab.bounding_box(css("h1")) == title
}

test "a swipe that begins anywhere leaves the page still, and another visitor can pinch meanwhile" {
  set_time_limit(480s)
  var visit = Visit()
  (tab, glass) = (visit.tab, css("html"))
  tab.set_gpu_drawing(false)
  title = tab.bounding_box(css("h1"))
  for box in tab.bounding_boxes(css("main > *, main > * > *, button")) {
    tab.finger_down(glass, box.x + box.width / 2.0, box.y + 1.0, finger: 2)
    tab.finger_move(glass, 100.0, 300.0, finger: 2)
    visit.press(visit.neck())
    tab.finger_move(glass, 10.0, 300.0, finger: 2)
    visit.next_frame()
    expect tab.is_visible(Mood.pinched.words)
    expect tab.bounding_box(css("h1")) == title

    visit.lift()
    tab.finger_up(finger: 2)
  }
}
