// What the page itself handles: the GPU, the keys, and touches that the browser takes away.
import shading { vec2 }
import test_tabs { BrowserTab, css, open_tab, wait }
import ./tank { chamber_under, neck, pixel }
import ./visit { Visit, glows, ordinary_advice, visit_at, when_pinched }

with test_tabs

test "a browser with no GPU is told so" {
  expect open_tab("/").is_visible("This page needs a browser with WebGPU.")
}

test "the colony outlives a lost GPU" {
  set_time_limit(480s)
  var visit = Visit()
  visit.watch(20)
  visit.tab.set_gpu_drawing(false)
  visit.tab.lose_gpu(missing_for: 1s)
  wait(5s)
  digested = visit.tally()[2].to_int() else 0
  expect digested > visit.twin.colony.gut.digested.sum()
}

test "the keys drop the chosen food, and pinch and let go" {
  set_time_limit(480s)
  var visit = Visit()
  visit.choose(:firefly)
  expect visit.tab.texts(css("[aria-pressed=true]")) == ["Sea fireflies"]
  visit.press_f()
  visit.next_frame()
  bait = visit.twin.colony.tentacles[1].point_at(6)
  dropped = visit.twin.plankton.prey.filter(
    prey => prey.flavor == :firefly and (prey.at - bait).length() < 3
  )
  expect glows(visit.color(dropped[0].at), :firefly)

  visit.press_p()
  visit.next_frame()
  expect visit.tab.is_visible(when_pinched)
  visit.press_p()
  visit.next_frame()
  expect visit.tab.is_visible(ordinary_advice)
}

test "P's pinch outlasts the key's repeats and a touch on the neck, but not a lost focus" {
  set_time_limit(480s)
  var visit = visit_at(10.0)
  tab = visit.tab
  expect chamber_under(visit.twin, pixel(1407, 503)) == neck(visit.twin)
  tab.key_down("p")
  for _ in 0..3 { tab.key_repeat("p") }
  tab.key_up("p")
  visit.skip(1.0)
  expect tab.is_visible(when_pinched)

  visit.press(visit.pixel(1407, 503))
  visit.skip(1.0)
  visit.lift()
  visit.skip(1.0)
  expect tab.is_visible(when_pinched) and tab.count(css(".trips li")) == 0

  tab.hide()
  tab.show()
  visit.skip(0.2)
  expect tab.is_visible(ordinary_advice)
}

// One visitor holds the stem and another sprinkles food, until something takes their touches away.
fn expect_let_go_by(interrupt: fn(BrowserTab)) {
  var visit = Visit()
  corner = vec2(-55, 15)
  visit.press(visit.neck())
  visit.press(corner, finger: 2)
  visit.watch(1)
  expect visit.tab.is_visible(when_pinched)
  expect visit.color(corner + vec2(-3, 0)).r > 120

  // `held` goes on as if nothing had happened, which shows where more food would have fallen.
  var held = copy visit.twin
  interrupt(visit.tab)
  visit.twin.lift_all()
  visit.watch(5)
  for _ in 0..5 * 60 { held.step() }

  expect not visit.tab.is_visible(when_pinched)
  expect visit.color(corner + vec2(-3, 0)).r < 40
  unfallen = held.plankton.prey.filter(prey => (prey.at - corner).length() < 4)
  expect unfallen.size > 0 and unfallen.all(prey => visit.color(prey.at).r < 40)
}

test "touches that are cancelled let go of the stem, and stop the food" {
  set_time_limit(480s)
  expect_let_go_by(tab => tab.cancel_touch())
}

test "a window that loses the focus lets go of the stem, and stops the food" {
  set_time_limit(480s)
  expect_let_go_by(tab => {
    tab.hide()
    tab.show()
  })
}
