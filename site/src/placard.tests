import shading { vec2 }
import test_tabs { BoundingBox, BrowserTab, css }
import ./report { Advice, Report }
import ./visit { Visit, visit_at }

with test_tabs

type Touch = click | key | tap | smudge

test "every button answers a mouse, a key and a finger, whoever else is at the glass" {
  set_time_limit(480s)
  var visit = Visit()
  tab = visit.tab
  tab.set_gpu_drawing(false)
  buttons = tab.texts(css("button"))
  expect buttons.size == 3
  for other in [none, some(visit.neck()), some(vec2(-55, 15))] {
    if other is some(at) { visit.press(at, finger: 2) }
    for touch in Touch.all {
      for button in buttons {
        match touch {
          :click => tab.click(button)
          :key => tab.press_in(button, "enter")
          :tap | :smudge => {
            tab.finger_down(button, 20.0, 20.0)
            if touch == :smudge { tab.finger_move(button, 45.0, 20.0) }
            tab.finger_up()
          }
        }

        expect tab.texts(css("[aria-pressed=true]")) == [button]
      }
    }

    if other is not none { visit.lift(finger: 2) }
  }
}

test "two fingers that spread on the buttons don't zoom the page" {
  set_time_limit(480s)
  tab = Visit().tab
  title = tab.bounding_box(css("h1"))
  tab.finger_down("Copepods", 10.0, 20.0, finger: 1)
  tab.finger_down("Krill", 50.0, 20.0, finger: 2)
  tab.finger_move("Copepods", -200.0, -100.0, finger: 1)
  expect tab.bounding_box(css("h1")) == title
}

test "a swipe that begins anywhere leaves the page still, and another visitor can pinch meanwhile" {
  set_time_limit(480s)
  var visit = Visit()
  (tab, glass) = (visit.tab, css("html"))
  tab.set_gpu_drawing(false)
  title = tab.bounding_box(css("h1"))
  for box in tab.bounding_boxes(css("main > *, main > * > *, button")) {
    tab.finger_down(glass, box.x + box.width / 2.0, box.y + 1.0, finger: 2)
    tab.finger_move(glass, 100.0, 300.0, finger: 2)
    visit.press(visit.neck())
    tab.finger_move(glass, 10.0, 300.0, finger: 2)
    visit.next_frame()
    expect tab.is_visible(Advice.pinched.words)
    expect tab.bounding_box(css("h1")) == title

    visit.lift()
    tab.finger_up(finger: 2)
  }
}

fn expect_whole_and_apart(tab: BrowserTab, width: Int, height: Int) {
  boxes = tab.bounding_boxes(css(".trips li, .legend li, hgroup, .tally, footer > div"))
  expect boxes.size == 7 + tab.count(css(".trips li"))
  expect not tab.overflows_horizontally(css(".trips li, footer > div"))
  for index, box in boxes {
    expect box.x >= 0.0 and box.x + box.width <= F64(width)
    expect box.y >= 0.0 and box.y + box.height <= F64(height)
    expect not boxes[..index].any(other => other.overlaps(box))
  }
}

test "with three cards up, all the words and buttons are whole and apart" {
  set_time_limit(480s)
  var visit = Visit()
  tab = visit.tab
  tab.set_gpu_drawing(false)
  visit.choose(:firefly)
  for _ in 0..4 { visit.press_f() }
  for (width, height) in [(1280, 720), (390, 844), (844, 390), (320, 568), (1080, 1920)] {
    tab.resize(width, height)
    visit.skip(0.8)
    expect tab.count(css(".trips li")) == 3 and tab.count(css(".tour-label")) == 0
    expect_whole_and_apart(tab, width, height)
  }
}

test "a key shows each sign on the stem, with a few words" {
  set_time_limit(480s)
  tab = Visit().tab
  expect tab.texts(css(".legend li"))
    == ["To the hungrier side", "Strong hunger", "Waves met head-on"]
  for row, sign in ["Arrowhead", "Violet wall", "Red rays"] {
    expect tab.name_of(css(".legend li:nth-child({row + 1}) svg")) == sign
  }
}

test "a food's button is still there for one finger when another's card has come up" {
  set_time_limit(480s)
  var visit = visit_at(10.0, width: 667, height: 375)
  (tab, glass) = (visit.tab, css("html"))
  button = tab.bounding_box("Sea fireflies")
  tab.finger_down(glass, 333.0, 187.0)
  visit.skip(0.2)
  tab.finger_down(glass, button.x + button.width / 2.0, button.y + button.height / 2.0, finger: 2)
  tab.finger_up(finger: 2)
  expect tab.texts(css("[aria-pressed=true]")) == ["Sea fireflies"]
  expect tab.count(css(".trips li")) == 1
}

test "the buttons stay put through a pinch, the hunger after it, and three cards" {
  set_time_limit(960s)
  (width, height) = each((736, 414), (740, 360), (744, 1133), (820, 1180))
  var visit = visit_at(10.0, width, height)
  tab = visit.tab
  buttons = tab.bounding_boxes(css("button"))
  for (seconds, advice) in [(40.0, Advice.pinched), (0.2, Advice.faded)] {
    visit.press_p()
    visit.skip(seconds)
    expect tab.is_visible(advice.words) and tab.bounding_boxes(css("button")) == buttons
  }

  for cards in 1..=3 {
    visit.press_f()
    expect tab.count(css(".trips li")) == cards and tab.bounding_boxes(css("button")) == buttons
  }
}

// Which widths make a row wrap depends on the fonts, so these come in small steps, both ways up.
fn windows() -> List<(Int, Int)> {
  var all: List<(Int, Int)> = [(320, 568), (390, 844), (1600, 900), (2560, 720), (3840, 2160)]
  for width in 640..=1000 by 20 { all.extend([(width, 360), (width, 1180)]) }
  for width in 1100..=2000 by 150 { all.push((width, 600)) }
  all
}

// Leaves the advice saying this, with no card up.
fn bring_about(edit visit: Visit, advice: Advice) {
  match advice {
    :ordinary => {}
    :pinched => visit.press_p()
    :faded => {
      visit.press_p()
      visit.skip(40.0)
      visit.press_p()
    }
    :plenty => {
      visit.press(vec2(-25, 0))
      visit.press(vec2(6, 0), finger: 2)
      visit.watch_until(colony => Report(colony).advice == :plenty)
      for _ in 0..120 {
        if not visit.twin.cards().is_empty() { visit.skip(1.0) }
      }
    }
  }

  visit.skip(0.2)
}

test "in any window, the buttons have one place, whatever the advice says, with cards or none" {
  set_time_limit(960s)
  var places = Map<(Int, Int), List<BoundingBox>>()
  for advice in Advice.all {
    var visit = Visit()
    tab = visit.tab
    bring_about(edit visit, advice)
    for cards in [0, 3] {
      for _ in 0..cards { visit.press_f() }
      expect tab.is_visible(advice.words) and tab.count(css(".trips li")) == cards
      for (width, height) in windows() {
        tab.resize(width, height)
        buttons = tab.bounding_boxes(css("button"))
        expect buttons.size == 3 and places.get_or_insert((width, height), buttons) == buttons
        expect_whole_and_apart(tab, width, height)
      }

      visit.choose(:firefly)
    }

    tab.close()
  }
}
