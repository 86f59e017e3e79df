import math { tau }
import shading { direction, vec2 }
import test_tabs { BrowserTab, TestColor, css, open_tab, wait }
import ./colony { Colony }
import ./gut { Flavor }
import ./look { color_of }
import ./medusa { Medusa }
import ./tank { neck, trip_of }
import ./visit { Visit, glows, ordinary_advice, visit_at, when_faded, when_pinched }

with test_tabs

test "a browser with no GPU is told so" {
  expect open_tab("/").is_visible("This page needs a browser with WebGPU.")
}

test "the water is deep blue, and darker below" {
  set_time_limit(480s)
  tab = Visit().tab
  (top, bottom) = (tab.color_at(css("canvas"), 20.0, 4.0), tab.color_at(css("canvas"), 20.0, 396.0))
  expect top.b > top.g > top.r
  expect top.b > bottom.b + 15 and bottom.b > 10
}

test "the canal is drawn from end to end, around open water" {
  set_time_limit(480s)
  var visit = Visit()
  visit.watch(6)
  colony = visit.twin.colony
  for at in 0..colony.joints.size by 20 { expect visit.color(colony.joints[at].at).b > 80 }
  expect visit.color(vec2(0, -3)).b < 70
}

test "each kind of body is drawn on its chamber, in its own colors" {
  set_time_limit(480s)
  visit = Visit()
  colony = visit.twin.colony

  cap = visit.color_beyond(0, -6.1)
  expect cap.r > 200 and cap.r > cap.b + 40
  lantern = visit.color_beyond(visit.best_fed_bell(), 4.2)
  expect glows(lantern, colony.looks[visit.best_fed_bell()].last_meal)
  throat = visit.color_beyond(colony.members(:mouth)[3], 2.2)
  expect throat.r > 90 and throat.r > throat.g + 30
  lamp = visit.color(visit.last_leaf_lamp())
  expect max(lamp.r, lamp.g) > 200
  bud = colony.members(:bud)[3]
  egg = visit.color_beyond(bud, 2 + colony.looks[bud].swelling * 0.8)
  expect glows(egg, colony.looks[bud].last_meal) and egg.b > 110
  expect visit.color(colony.tentacles[4].points[2]).r > 70
}

test "morsels in the gut and prey in the water glow in their own colors" {
  set_time_limit(480s)
  visit = Visit()
  colony = visit.twin.colony
  seen = colony.seen_morsels(visit.twin.sea())
  for flavor in Flavor.all {
    index = colony.gut.morsels.find_last_where(morsel => morsel.flavor == flavor)
      else panic("there's no {flavor.name} in the gut")
    expect glows(visit.color(seen[index].at), flavor)
  }

  prey = visit.twin.plankton.prey[0]
  expect glows(visit.color(prey.at), prey.flavor)
}

// One visitor holds the stem and another sprinkles food, until something takes their touches away.
fn expect_let_go_by(interrupt: fn(BrowserTab)) {
  var visit = Visit()
  corner = vec2(-55, 15)
  visit.press(visit.neck())
  visit.press(corner, finger: 2)
  visit.watch(1)
  expect visit.tab.is_visible(when_pinched)
  expect visit.color(corner + vec2(-3, 0)).r > 120

  // `held` goes on as if nothing had happened, which shows where more food would have fallen.
  var held = copy visit.twin
  interrupt(visit.tab)
  visit.twin.lift_all()
  visit.watch(5)
  for _ in 0..5 * 60 { held.step() }

  expect not visit.tab.is_visible(when_pinched)
  expect visit.color(corner + vec2(-3, 0)).r < 40
  unfallen = held.plankton.prey.filter(prey => (prey.at - corner).length() < 4)
  expect unfallen.size > 0 and unfallen.all(prey => visit.color(prey.at).r < 40)
}

test "touches that are cancelled let go of the stem, and stop the food" {
  set_time_limit(480s)
  expect_let_go_by(tab => tab.cancel_touch())
}

test "a window that loses the focus lets go of the stem, and stops the food" {
  set_time_limit(480s)
  expect_let_go_by(tab => {
    tab.hide()
    tab.show()
  })
}

test "an arrowhead points to the hungrier side, and red rays mark a stall" {
  set_time_limit(480s)
  var visit = Visit()
  (float, next) = (visit.twin.colony.joints[0], visit.twin.colony.joints[1])
  expect visit.twin.colony.looks[0].hungrier_side == 1
  toward = (next.at - float.at).normalize_or_zero() * 0.33
  expect visit.color(float.at + toward).r > visit.color(float.at - toward).r + 20

  visit.watch_until(colony => colony.looks.any(look => look.jolt > 0.9))
  colony = visit.twin.colony
  meeting = colony.looks.find_where(look => look.jolt > 0.6) else panic("the stall has faded")
  jolt = colony.looks[meeting].jolt
  radius = 3 - jolt * jolt * 1.6 + jolt * 0.5
  rays = List.filled_by(10, k => colony.joints[meeting].at + direction(F32(k) * tau / 10) * radius)
  ray = visit.color(visit.farthest_from_morsels(rays))
  expect ray.r > 180 and ray.r > ray.g + 40
}

// A grown medusa that's in the window, and well clear of the colony.
fn free_medusa(colony: Colony) -> Medusa? {
  colony.medusae.first_where(medusa => {
    is_in_window = (medusa.at / vec2(62, 36)).max_abs_component() < 1
    is_in_window and colony.joints.all(joint => (joint.at - medusa.at).length() > 16)
  })
}

test "a medusa swims off in the color of its food, trailing its threads" {
  set_time_limit(960s)
  var visit = Visit()
  visit.watch_until(colony => free_medusa(colony) is not none)
  medusa = free_medusa(visit.twin.colony) else panic("it has left")
  bell = medusa.figure()
  flavor = Flavor.all.first_where(flavor => color_of(flavor) == bell.look.tint)
    else panic("it has no food's color")
  expect glows(visit.color(bell.at + bell.heading * 1.8), flavor)
  for thread in [0, 2, 5] {
    color = visit.color(medusa.thread_points(thread)[2])
    expect max(color.r, color.g) > 70
  }
}

// Whether there's no food within a few chambers of this one.
fn is_clear(colony: Colony, at: Int) -> Bool {
  colony.gut.morsels.all(morsel => (morsel.chamber - at).abs() > 2)
}

test "a chamber narrows as a wave goes through it" {
  set_time_limit(960s)
  var visit = Visit()
  chamber = neck(visit.twin)
  visit.watch_until(
    colony => is_clear(colony, chamber)
      and colony.looks[chamber..chamber + 3].all(look => look.tension < 0.05)
  )
  relaxed = visit.color_beside(chamber, 1)
  visit.watch_until(
    colony => is_clear(colony, chamber) and colony.gut.chambers[chamber].clenched_for == 2
  )
  expect visit.color_beside(chamber, 1).b < relaxed.b - 40
}

test "the tally counts what's been swallowed, what's in the gut and what's been digested" {
  set_time_limit(480s)
  var visit = Visit()
  visit.watch(8)
  gut = visit.twin.colony.gut
  (in_gut, digested) = (gut.morsels.size, gut.digested.sum())
  expect 0 < in_gut < digested
  expect visit.tab.texts(css("dt")) == ["swallowed", "in the gut", "digested"]
  expect visit.tally() == ["{in_gut + digested}", "{in_gut}", "{digested}"]
}

test "the keys drop the chosen food, and pinch and let go" {
  set_time_limit(480s)
  var visit = Visit()
  visit.choose(:firefly)
  expect visit.tab.texts(css("[aria-pressed=true]")) == ["Sea fireflies"]
  visit.press_f()
  visit.next_frame()
  bait = visit.twin.colony.tentacles[1].point_at(6)
  dropped = visit.twin.plankton.prey.filter(
    prey => prey.flavor == :firefly and (prey.at - bait).length() < 3
  )
  expect glows(visit.color(dropped[0].at), :firefly)

  visit.press_p()
  visit.next_frame()
  expect visit.tab.is_visible(when_pinched)
  visit.press_p()
  visit.next_frame()
  expect visit.tab.is_visible(ordinary_advice)
}

test "the colony outlives a lost GPU" {
  set_time_limit(480s)
  var visit = Visit()
  visit.watch(20)
  visit.tab.set_gpu_drawing(false)
  visit.tab.lose_gpu(missing_for: 1s)
  wait(5s)
  digested = visit.tally()[2].to_int() else 0
  expect digested > visit.twin.colony.gut.digested.sum()
}

test "a label names a mouth, and then a bell, and all the words fit on a phone" {
  set_time_limit(480s)
  var visit = Visit()
  expect visit.tab.texts(css(".tag *")) == ["Mouth", "It eats for everyone."]
  label = visit.tab.bounding_box(css(".tag"))
  (x, y) = visit.on_screen(visit.twin.tag()?.at else panic("there's no label"))
  expect (label.x + label.width / 2.0 - x).hypot(label.y + label.height / 2.0 - y) < 2.0

  visit.tab.resize(390, 800)
  visit.watch(15)
  expect visit.tab.texts(css(".tag strong")) == ["Swimming bell"]
  for part in ["h1", ".tally", ".tag", ".segmented"] {
    box = visit.tab.bounding_box(css(part))
    expect box.x >= 0.0 and box.x + box.width <= 390.0
  }
}

test "beside two held fingers, a tap's card goes on to follow its morsel" {
  set_time_limit(480s)
  var visit = visit_at(10.0)
  visit.press(visit.pixel(800, 450), finger: 2)
  visit.press(visit.pixel(832, 450), finger: 3)
  visit.skip(30.0)
  visit.choose(:firefly)
  visit.tap(visit.pixel(1120, 450))
  visit.skip(1.0)
  expect visit.tab.texts(css(".trips li:has(.food-firefly) p")) == ["Swimming to a mouth."]
  visit.watch_until(colony => colony.gut.morsels.any(morsel => morsel.flavor == :firefly))
  card = visit.twin.cards().first_where(card => card.flavor == :firefly) else panic("it has gone")
  expect card.news is not :swimming | :got_away
  expect visit.tab.texts(css(".trips li:has(.food-firefly) p")) == [card.words()]
}

test "the advice says that the bells have faded while they're black, though the gut is full" {
  set_time_limit(960s)
  var visit = visit_at(20.0)
  visit.press_p()
  visit.press(visit.pixel(640, 405))
  visit.skip(120.0)
  visit.press_p()
  visit.lift()
  visit.watch(1)
  faded = visit.color_beyond(visit.best_fed_bell(), 4.2)
  expect max(faded.r, faded.g) < 100
  expect visit.tab.is_visible(when_faded)
}

test "an ending stays on its card through a tap two seconds later, and gives way after four" {
  set_time_limit(480s)
  var visit = visit_at(20.0)
  for (x, y) in [(800, 450), (48, 700), (1550, 760)] { visit.tap(visit.pixel(x, y)) }
  visit.choose(:firefly)
  while not trip_of(visit.twin, 3).has_ended() { visit.next_frame() }
  for words in ["A swimming bell ate it.", "Swimming to a mouth."] {
    visit.skip(2.0)
    visit.tap(vec2(0, 0))
    expect visit.tab.texts(css("li.trip-3 p")) == [words]
  }
}
