import random
import ./tank {
  anywhere, chamber_under, far_corner, hold, middle, morsel_of, neck, numbers, over, pixel, poke,
  run, stem_at, tally, tank_at, tap, trip_of,
}
import ./world { World }

// A chamber stays this clenched from its squeeze until the next beat.
fn has_squeezed(world: World, at: Int) -> Bool { world.colony.gut.chambers[at].clenched_for == 2 }

fn food_in(world: World, at: Int) -> List<Int> {
  world.colony.gut.morsels.filter(morsel => morsel.chamber == at).map(morsel => Int(morsel.id))
}

test "an empty neck squeezes at a poke, and the wave runs on toward the float" {
  var world = tank_at(10.1)
  var unpoked = copy world
  expect food_in(world, neck(world)).is_empty()
  poke(edit world, neck(world))

  // These are the steps in which each of the four first squeezes. 11 s is step 660.
  var squeezed_in = List<Int>()
  for step in 607..=660 {
    world.step()
    unpoked.step()
    if squeezed_in.size < 4 and has_squeezed(world, neck(world, ahead: squeezed_in.size)) {
      squeezed_in.push(step)
    }

    for ahead in 0..4 {
      expect not unpoked.colony.gut.chambers[neck(world, ahead)].is_shut()
    }

    expect world.plankton.released == unpoked.plankton.released and world.cards().is_empty()
  }

  expect squeezed_in == [607, 615, 630, 645]
}

test "a poke moves the neck's morsel on at once, and the tally stays as it was" {
  var world = tank_at(17.1)
  food = food_in(world, neck(world))
  expect food.size == 1 and tally(world) == (42, 8, 34)
  poke(edit world, neck(world))
  world.step()
  expect food_in(world, neck(world, ahead: 1)) == food and tally(world) == (42, 8, 34)
}

test "a poke hurries a visitor's morsel along, and its trail and its card keep up" {
  var world = tank_at(20.0)
  tap(edit world, middle)
  run(edit world, 4.1)
  morsel = morsel_of(world, 1)
  stem = world.colony.stem_chambers()
  next = stem[(stem.find(morsel.chamber) else panic("it isn't in the stem")) - 1]
  food = food_in(world, morsel.chamber)
  expect world.cards()[0].squeezes == 10 and food.size == 2
  expect not trip_of(world, 1).trail.has(next)

  poke(edit world, morsel.chamber)
  world.step()
  expect food_in(world, next) == food and trip_of(world, 1).trail.has(next)
  expect world.cards()[0].squeezes == 11 and numbers(world) == [1]
}

test "a touch pinches while it's down, and pokes if it lifts within a third of a second" {
  // The ticket's own are 18 steps and 24.
  (steps, is_poke) = each((18, true), (20, true), (21, false), (24, false))
  var world = tank_at(17.1)
  food = food_in(world, neck(world))
  hold(edit world, neck(world))
  for _ in 0..steps {
    world.step()
    expect world.colony.gut.chambers[neck(world)].is_pinched and food_in(world, neck(world)) == food
  }

  world.lift(1)
  world.step()
  expect not world.colony.gut.chambers[neck(world)].is_pinched
  expect food_in(world, neck(world, ahead: Int(is_poke))) == food
}

test "after a longer hold, the morsel waits for the beat" {
  var world = tank_at(17.1)
  food = food_in(world, neck(world))
  hold(edit world, neck(world))
  run(edit world, 0.4)
  world.lift(1)
  run(edit world, 0.2)
  expect food_in(world, neck(world)) == food
}

type NoPoke = key_twice | cancelled | focus_lost

test "P, a cancelled touch and a lost focus leave the morsel until the beat" {
  var world = tank_at(17.1)
  food = food_in(world, neck(world))
  way = each(NoPoke.all)
  if way == :key_twice { world.toggle_neck_pinch() } else { hold(edit world, neck(world)) }

  if way == :key_twice { world.toggle_neck_pinch() }
  run(edit world, 0.1)
  if way == :cancelled { world.cancel(1) }
  if way == :focus_lost { world.lift_all() }

  // A finger that was taken away may still be reported as lifting.
  world.lift(1)
  for _ in 0..2 { world.step() }
  expect food_in(world, neck(world)) == food
  world.step()
  expect food_in(world, neck(world, ahead: 1)) == food
}

test "one finger pokes while another's food keeps falling" {
  var world = tank_at(10.0)
  world.press(1, far_corner, :firefly)
  run(edit world, 0.1)
  poke(edit world, neck(world))
  world.step()
  expect has_squeezed(world, neck(world))
  fallen = world.plankton.prey.count(prey => prey.flavor == :firefly)
  run(edit world, 1.0)
  expect world.plankton.prey.count(prey => prey.flavor == :firefly) == fallen + 7
  expect world.cards().map(card => (card.number, card.flavor)) == [(1, :firefly)]
}

test "a finger that slides pokes where it landed, and only if that was the stem" {
  is_on_stem = each(false, true)
  var world = tank_at(10.1)
  (stem, water) = (over(world, neck(world)), middle)
  world.press(1, if is_on_stem { stem } else { water }, :krill)
  world.drag(1, if is_on_stem { water } else { stem })
  world.step()
  world.lift(1)
  world.step()
  expect has_squeezed(world, neck(world)) == is_on_stem
}

test "a poke takes nothing out of someone else's pinch, or into it, and the chamber only flinches" {
  ahead = each(0, 1)
  var world = tank_at(17.1)
  hold(edit world, neck(world, ahead))
  var unpoked = copy world
  poke(edit world, neck(world))
  world.step()
  unpoked.step()
  expect world.colony.looks[neck(world)].tension > 0.9
    and unpoked.colony.looks[neck(world)].tension < 0.3
  for _ in 0..60 {
    expect world.colony.gut == unpoked.colony.gut and world.colony.waves == unpoked.colony.waves
    world.step()
    unpoked.step()
  }
}

test "a poke on the beat goes first, and only that beat is a step late" {
  var world = tank_at(17.1)
  food = food_in(world, neck(world))
  for _ in 0..8 { world.step() }
  poke(edit world, neck(world))

  // The beats are due in steps 1035 and 1050.
  for step in 1035..=1050 {
    world.step()
    ahead = if step == 1035 { 1 } else if step < 1050 { 2 } else { 3 }
    expect food_in(world, neck(world, ahead)) == food
  }
}

test "pokes that lift together all squeeze, but pass a morsel on by one chamber a step" {
  var world = tank_at(17.1)
  food = food_in(world, neck(world))
  for ahead in [0, 1, 3] { hold(edit world, neck(world, ahead), finger: ahead) }
  for finger in [0, 1, 3] { world.lift(finger) }
  world.step()
  expect food_in(world, neck(world, ahead: 1)) == food
    and has_squeezed(world, neck(world, ahead: 3))
  world.step()
  expect food_in(world, neck(world, ahead: 2)) == food
  world.step()
  expect food_in(world, neck(world, ahead: 2)) == food
}

test "a poke that has lifted still squeezes if the window then loses the focus" {
  var world = tank_at(10.1)
  poke(edit world, neck(world))
  world.lift_all()
  world.step()
  expect has_squeezed(world, neck(world))
}

test "a crowd that drums on the stem drops no food, and can't stop the beat or starve the colony" {
  set_time_limit(300s)
  var world = tank_at(20.0), rng = random.new(1), hungers = List<Int>()
  for _ in 0..60 * 60 {
    stem = world.colony.stem_chambers()
    released = world.plankton.released
    for _ in 0..10 { poke(edit world, stem[rng.below(stem.size)]) }
    expect world.plankton.released == released
    world.step()
    expect world.cards().is_empty()
    hungers.push(world.colony.gut.chambers[0].body?.hunger else panic("there's no float"))
  }

  // The float's hunger changes at every beat, and at no other time.
  beats = List.filled_by(hungers.size - 1, k => hungers[k] != hungers[k + 1]).count(it => it)
  expect 239 <= beats <= 240 and world.colony.bell_vigor() > 0.4
}

fn is_under(world: World, chamber: Int, uv: Vec2) -> Bool {
  (over(world, chamber) - uv).length() < 0.001
}

test "the stem stays with the finger that drags it when an earlier one leaves the water or the stem" {
  (first, is_cancelled) = (each(pixel(48, 700), pixel(1347, 250)), each(false, true))
  var world = tank_at(10.0)
  world.press(1, first, :firefly)
  expect world.cards().is_empty() == (first == pixel(1347, 250))
  resting = try chamber_under(world, pixel(1407, 503))
  dragged = try chamber_under(world, pixel(1399, 301))
  world.press(2, pixel(1407, 503), :krill)
  world.press(3, pixel(1399, 301), :krill)
  world.drag(3, pixel(320, 270))
  run(edit world, 2.0)
  if is_cancelled { world.cancel(1) } else { world.lift(1) }
  released = world.plankton.released
  for _ in 0..30 {
    world.step()
    expect is_under(world, dragged, pixel(320, 270))
  }

  world.drag(3, pixel(200, 600))
  run(edit world, 0.5)
  expect is_under(world, dragged, pixel(200, 600))
  expect world.colony.gut.chambers[resting].is_pinched
  expect world.plankton.prey.all(prey => prey.id < released or prey.flavor != :firefly)

  world.lift(3)
  world.step()
  expect is_under(world, resting, pixel(1407, 503))
}

// The P key is finger 4 here.
data Hold { finger: Int, chamber: Int, uv: Vec2 }

test "whoever lands, drags or lifts, the stem is under the last pinch to begin of those still held" {
  set_time_limit(120s)
  var world = tank_at(0.0), rng = random.new(each(0..5)), holds = List<Hold>()
  for _ in 0..600 {
    (finger, uv) = (rng.below(4), anywhere(edit rng))
    match rng.below(10) {
      // A finger may land while it seems to be down, if the browser never told of its lifting.
      0..=4 => {
        landing = if rng.below(3) == 0 { uv } else { over(world, stem_at(world, rng.below(46))) }

        holds.retain(hold => hold.finger != finger)
        if chamber_under(world, landing) is some(chamber) {
          holds.push(Hold { finger, chamber, uv })
        }

        world.press(finger, landing, :krill)
        world.drag(finger, uv)
      }
      5 => {
        world.drag(finger, uv)
        for edit hold in holds {
          if hold.finger == finger { hold.uv = uv }
        }
      }
      6..=7 => {
        if rng.below(2) == 0 { world.lift(finger) } else { world.cancel(finger) }
        holds.retain(hold => hold.finger != finger)
      }
      8 => {
        if holds.any(hold => hold.finger == 4) {
          holds.retain(hold => hold.finger != 4)
        } else {
          holds.push(Hold { finger: 4, chamber: neck(world), uv: over(world, neck(world)) })
        }

        world.toggle_neck_pinch()
      }
      else => world.feed_next_mouth(:krill)
    }

    world.step()
    if holds.last() is some(last) { expect is_under(world, last.chamber, last.uv) }
    expect holds.all(hold => world.colony.gut.chambers[hold.chamber].is_pinched)
  }
}
