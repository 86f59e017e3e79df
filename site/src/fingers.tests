// Where a finger drops food, which chamber it pinches, and how it drags the stem.
import random
import shading { vec2 }
import test_tabs
import ./tank {
  anywhere, chamber_under, full_grown, hold, neck, over, pinched, pixel, run, stem_at, tank_at,
}
import ./visit { Visit, glows, visit_at }
import ./world { World }

test "a tap on the water drops six prey, and a held finger seven more each second" {
  var world = World(1600, 1000)
  run(edit world, 30.0)
  in_shoal = world.plankton.prey.count(prey => prey.flavor == :firefly)
  world.press(1, vec2(0.05, 0.9), :firefly)
  expect world.plankton.prey.count(prey => prey.flavor == :firefly) == in_shoal + 6
  for _ in 0..62 { world.step() }
  world.lift(1)
  run(edit world, 1.0)
  expect world.plankton.prey.count(prey => prey.flavor == :firefly) == in_shoal + 13
  expect pinched(world).is_empty()
}

test "F drops food on each mouth's tentacle in turn, beginning with the second" {
  var world = tank_at(10.0)
  for mouth in [1, 2, 3, 4, 0, 1] {
    first = world.plankton.released
    world.feed_next_mouth(:krill)
    dropped = world.plankton.prey.filter(prey => prey.id >= first)
    expect dropped.size == 6
    expect dropped.all(prey => world.colony.tentacles[mouth].points.has(prey.at))
  }

  expect world.cards().size == 3
}

test "several visitors can pinch and feed at once, and a pinch lasts until its last finger lifts" {
  var world = World(1600, 1000)
  tail = stem_at(world, 40)
  hold(edit world, neck(world), finger: 1)
  hold(edit world, tail, finger: 2)
  hold(edit world, neck(world), finger: 3)
  world.press(4, vec2(0.05, 0.9), :firefly)
  run(edit world, 1.0)
  expect pinched(world) == [neck(world), tail]
  for finger in [1, 2, 4] { world.lift(finger) }
  world.step()
  expect pinched(world) == [neck(world)]
  world.lift_all()
  world.step()
  expect pinched(world).is_empty()
}

test "a finger pinches the chamber under it, all along a full-grown stem" {
  set_time_limit(240s)
  var world = full_grown(1600, 1000)
  expect world.colony.stem_chambers().size == 64
  for rank in 0..64 {
    chamber = stem_at(world, rank)
    hold(edit world, chamber)
    world.step()
    expect pinched(world) == [chamber]
    world.lift(1)
  }
}

test "a dragged stem follows the finger to the window's edge without tearing, and swims back" {
  var world = World(1600, 1000)
  held = stem_at(world, 30)
  hold(edit world, held)
  world.drag(1, vec2(-3, 0.5))
  run(edit world, 3.0)
  expect (over(world, held) - vec2(0, 0.5)).length() < 0.02
  points = world.colony.stem_chambers().map(at => world.colony.joints[at].at)
  for rank in 1..points.size { expect (points[rank] - points[rank - 1]).length() < 4.3 }

  world.lift(1)
  run(edit world, 10.0)
  expect over(world, held).x > 0.5
}

fn is_under(world: World, chamber: Int, uv: Vec2) -> Bool {
  (over(world, chamber) - uv).length() < 0.001
}

test "the stem stays with the finger that drags it when an earlier one leaves the water or the stem" {
  (first, is_cancelled) = (each(pixel(48, 700), pixel(1347, 250)), each(false, true))
  var world = tank_at(10.0)
  world.press(1, first, :firefly)
  expect world.cards().is_empty() == (first == pixel(1347, 250))
  resting = try chamber_under(world, pixel(1407, 503))
  dragged = try chamber_under(world, pixel(1399, 301))
  world.press(2, pixel(1407, 503), :krill)
  world.press(3, pixel(1399, 301), :krill)
  world.drag(3, pixel(320, 270))
  run(edit world, 2.0)
  if is_cancelled { world.cancel(1) } else { world.lift(1) }
  released = world.plankton.released
  for _ in 0..30 {
    world.step()
    expect is_under(world, dragged, pixel(320, 270))
  }

  world.drag(3, pixel(200, 600))
  run(edit world, 0.5)
  expect is_under(world, dragged, pixel(200, 600))
  expect world.colony.gut.chambers[resting].is_pinched
  expect world.plankton.prey.all(prey => prey.id < released or prey.flavor != :firefly)

  world.lift(3)
  world.step()
  expect is_under(world, resting, pixel(1407, 503))
}

// The P key is finger 4 here.
data Hold { finger: Int, chamber: Int, uv: Vec2 }

test "whoever lands, drags or lifts, the stem is under the last pinch to begin of those still held" {
  set_time_limit(120s)
  var world = tank_at(0.0), rng = random.new(each(0..5)), holds = List<Hold>()
  for _ in 0..600 {
    (finger, uv) = (rng.below(4), anywhere(edit rng))
    match rng.below(10) {
      // A finger may land while it seems to be down, if the browser never told of its lifting.
      0..=4 => {
        landing = if rng.below(3) == 0 { uv } else { over(world, stem_at(world, rng.below(46))) }

        holds.retain(hold => hold.finger != finger)
        if chamber_under(world, landing) is some(chamber) {
          holds.push(Hold { finger, chamber, uv })
        }

        world.press(finger, landing, :krill)
        world.drag(finger, uv)
      }
      5 => {
        world.drag(finger, uv)
        for edit hold in holds {
          if hold.finger == finger { hold.uv = uv }
        }
      }
      6..=7 => {
        if rng.below(2) == 0 { world.lift(finger) } else { world.cancel(finger) }
        holds.retain(hold => hold.finger != finger)
      }
      8 => {
        if holds.any(hold => hold.finger == 4) {
          holds.retain(hold => hold.finger != 4)
        } else {
          holds.push(Hold { finger: 4, chamber: neck(world), uv: over(world, neck(world)) })
        }

        world.toggle_neck_pinch()
      }
      else => world.feed_next_mouth(:krill)
    }

    world.step()
    if holds.last() is some(last) { expect is_under(world, last.chamber, last.uv) }
    expect holds.all(hold => world.colony.gut.chambers[hold.chamber].is_pinched)
  }
}

test "a tap drops food under the finger" with test_tabs {
  set_time_limit(480s)
  var visit = Visit()
  corner = vec2(-55, 15)
  visit.tap(corner)
  visit.next_frame()
  dropped = visit.twin.plankton.prey.filter(prey => (prey.at - corner).length() < 3)
  expect dropped.size == 6 and glows(visit.color(dropped[0].at), :krill)
}

test "a finger drags the stem" with test_tabs {
  set_time_limit(480s)
  var visit = Visit()
  visit.press(visit.neck())
  visit.drag(vec2(55, 38))
  visit.watch(1)
  expect (visit.neck() - vec2(55, 38)).length() < 2 and visit.color(visit.neck()).b > 120
}

test "the stem is still seen under the finger that drags it, after another leaves the water"
    with test_tabs {
  set_time_limit(480s)
  var visit = visit_at(10.0)
  for finger, (x, y) in [(48, 700), (1407, 503), (1399, 301)] {
    visit.press(visit.pixel(x, y), finger: finger + 1)
  }

  target = visit.pixel(320, 270)
  visit.drag(target, finger: 3)
  visit.skip(2.0)
  visit.lift(finger: 1)
  visit.watch(1)
  expect visit.color(target).b > 120 and visit.color(target + vec2(0, 4)).g > 180
}
