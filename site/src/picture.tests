import math { tau }
import random
import shading { direction, vec2 }
import test_tabs
import ./colony { Colony }
import ./gut { Flavor }
import ./look { color_of }
import ./medusa { Medusa }
import ./tank { anywhere, hold, neck, run }
import ./visit { Visit, glows }

test "the canal is drawn from end to end, around open water" with test_tabs {
  set_time_limit(480s)
  var visit = Visit()
  visit.watch(6)
  colony = visit.twin.colony
  for at in 0..colony.joints.size by 20 { expect visit.color(colony.joints[at].at).b > 80 }
  expect visit.color(vec2(0, -3)).b < 70
}

test "each kind of body is drawn on its chamber, in its own colors" with test_tabs {
  set_time_limit(480s)
  visit = Visit()
  colony = visit.twin.colony

  cap = visit.color_beyond(0, -6.1)
  expect cap.r > 200 and cap.r > cap.b + 40
  lantern = visit.color_beyond(visit.best_fed_bell(), 4.2)
  expect glows(lantern, colony.looks[visit.best_fed_bell()].last_meal)
  throat = visit.color_beyond(colony.members(:mouth)[3], 2.2)
  expect throat.r > 90 and throat.r > throat.g + 30
  lamp = visit.color(visit.last_leaf_lamp())
  expect max(lamp.r, lamp.g) > 200
  bud = colony.members(:bud)[3]
  egg = visit.color_beyond(bud, 2 + colony.looks[bud].swelling * 0.8)
  expect glows(egg, colony.looks[bud].last_meal) and egg.b > 110
  expect visit.color(colony.tentacles[4].points[2]).r > 70
}

test "morsels in the gut and prey in the water glow in their own colors" with test_tabs {
  set_time_limit(480s)
  visit = Visit()
  colony = visit.twin.colony
  seen = colony.seen_morsels(visit.twin.sea())
  for flavor in Flavor.all {
    index = colony.gut.morsels.find_last_where(morsel => morsel.flavor == flavor)
      else panic("there's no {flavor.name} in the gut")
    expect glows(visit.color(seen[index].at), flavor)
  }

  prey = visit.twin.plankton.prey[0]
  expect glows(visit.color(prey.at), prey.flavor)
}

test "an arrowhead points to the hungrier side, and red rays mark a stall" with test_tabs {
  set_time_limit(480s)
  var visit = Visit()
  (float, next) = (visit.twin.colony.joints[0], visit.twin.colony.joints[1])
  expect visit.twin.colony.looks[0].hungrier_side == 1
  toward = (next.at - float.at).normalize_or_zero() * 0.33
  expect visit.color(float.at + toward).r > visit.color(float.at - toward).r + 20

  visit.watch_until(colony => colony.looks.any(look => look.jolt > 0.9))
  colony = visit.twin.colony
  meeting = colony.looks.find_where(look => look.jolt > 0.6) else panic("the stall has faded")
  jolt = colony.looks[meeting].jolt
  radius = 3 - jolt * jolt * 1.6 + jolt * 0.5
  rays = List.filled_by(10, k => colony.joints[meeting].at + direction(F32(k) * tau / 10) * radius)
  ray = visit.color(visit.farthest_from_morsels(rays))
  expect ray.r > 180 and ray.r > ray.g + 40
}

// A grown medusa that's in the window, and well clear of the colony.
fn free_medusa(colony: Colony) -> Medusa? {
  colony.medusae.first_where(medusa => {
    is_in_window = (medusa.at / vec2(62, 36)).max_abs_component() < 1
    is_in_window and colony.joints.all(joint => (joint.at - medusa.at).length() > 16)
  })
}

test "a medusa swims off in the color of its food, with its threads behind it" with test_tabs {
  set_time_limit(960s)
  var visit = Visit()
  visit.watch_until(colony => free_medusa(colony) is not none)
  medusa = free_medusa(visit.twin.colony) else panic("it has left")
  bell = medusa.figure()
  flavor = Flavor.all.first_where(flavor => color_of(flavor) == bell.look.tint)
    else panic("it has no food's color")
  expect glows(visit.color(bell.at + bell.heading * 1.8), flavor)
  for thread in [0, 2, 5] {
    color = visit.color(medusa.thread_points(thread)[2])
    expect max(color.r, color.g) > 70
  }
}

// Whether there's no food within a few chambers of this one.
fn is_clear(colony: Colony, at: Int) -> Bool {
  colony.gut.morsels.all(morsel => (morsel.chamber - at).abs() > 2)
}

test "a chamber narrows as a wave goes through it" with test_tabs {
  set_time_limit(960s)
  var visit = Visit()
  chamber = neck(visit.twin)
  visit.watch_until(
    colony => is_clear(colony, chamber)
      and colony.looks[chamber..chamber + 3].all(look => look.tension < 0.05)
  )
  relaxed = visit.color_beside(chamber, 1)
  visit.watch_until(
    colony => is_clear(colony, chamber) and colony.gut.chambers[chamber].clenched_for == 2
  )
  expect visit.color_beside(chamber, 1).b < relaxed.b - 40
}

// A panic in a step or a frame would stop the exhibit, so this runs their guards as it grows.
test "every morsel has a place in the picture, through ten minutes of rough handling" {
  set_time_limit(600s)
  var rng = random.new(each(1, 2, 3)), world = World(1600, 1000)
  for _ in 0..3000 {
    (finger, uv) = (rng.below(5), anywhere(edit rng))
    chamber = rng.below(world.colony.joints.size)
    match rng.below(40) {
      0 => world.resize(rng.below(4000), rng.below(4000))
      1 => world.toggle_neck_pinch()
      2..=3 => world.lift_all()
      4..=6 => world.feed_next_mouth(:krill)
      7..=12 => world.press(finger, uv, Flavor.all[finger % 3])
      13..=16 => hold(edit world, chamber, finger)
      17..=26 => world.drag(finger, uv)
      else => world.lift(finger)
    }

    run(edit world, 0.2)
    _ = (
      marks_of(world),
      bodies.of(world.colony, world.sea()),
      world.cards().map(card => card.words()),
    )
    seen = world.colony.seen_morsels(world.sea())
    expect seen.size == world.colony.gut.morsels.size and seen.all(morsel => morsel.at.is_finite())
  }

  expect world.colony.joints.size == 146
}
