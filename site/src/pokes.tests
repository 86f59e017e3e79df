// A quick tap on the stem, in the world and on the page. waves.tests has what it does to the gut.
import random
import shading { vec2 }
import test_tabs { css, wait }
import ./tank {
  far_corner, hold, middle, morsel_of, neck, numbers, over, poke, run, tally, tank_at, tap, trip_of,
}
import ./visit { glows, visit_at, when_pinched }
import ./world { World }

// A chamber stays this clenched from its squeeze until the next beat.
fn has_squeezed(world: World, at: Int) -> Bool { world.colony.gut.chambers[at].clenched_for == 2 }

fn food_in(world: World, at: Int) -> List<Int> {
  world.colony.gut.morsels.filter(morsel => morsel.chamber == at).map(morsel => Int(morsel.id))
}

test "an empty neck squeezes at a poke, and the wave runs on toward the float" {
  var world = tank_at(10.1)
  var unpoked = copy world
  expect food_in(world, neck(world)).is_empty()
  poke(edit world, neck(world))

  // These are the steps in which each of the four first squeezes. 11 s is step 660.
  var squeezed_in = List<Int>()
  for step in 607..=660 {
    world.step()
    unpoked.step()
    if squeezed_in.size < 4 and has_squeezed(world, neck(world, ahead: squeezed_in.size)) {
      squeezed_in.push(step)
    }

    for ahead in 0..4 {
      expect not unpoked.colony.gut.chambers[neck(world, ahead)].is_shut()
    }

    expect world.plankton.released == unpoked.plankton.released and world.cards().is_empty()
  }

  expect squeezed_in == [607, 615, 630, 645]
}

test "a poke moves the neck's morsel on at once, and the tally stays as it was" {
  var world = tank_at(17.1)
  food = food_in(world, neck(world))
  expect food.size == 1 and tally(world) == (42, 8, 34)
  poke(edit world, neck(world))
  world.step()
  expect food_in(world, neck(world, ahead: 1)) == food and tally(world) == (42, 8, 34)
}

test "a poke hurries a visitor's morsel along, and its trail and its card keep up" {
  var world = tank_at(20.0)
  tap(edit world, middle)
  run(edit world, 4.1)
  morsel = morsel_of(world, 1)
  stem = world.colony.stem_chambers()
  next = stem[(stem.find(morsel.chamber) else panic("it isn't in the stem")) - 1]
  food = food_in(world, morsel.chamber)
  expect world.cards()[0].squeezes == 10 and food.size == 2
  expect not trip_of(world, 1).trail.has(next)

  poke(edit world, morsel.chamber)
  world.step()
  expect food_in(world, next) == food and trip_of(world, 1).trail.has(next)
  expect world.cards()[0].squeezes == 11 and numbers(world) == [1]
}

test "a touch pinches while it's down, and pokes if it lifts within a third of a second" {
  // A third of a second is 20 steps.
  (steps, is_poke) = each((18, true), (20, true), (21, false), (24, false))
  var world = tank_at(17.1)
  food = food_in(world, neck(world))
  hold(edit world, neck(world))
  for _ in 0..steps {
    world.step()
    expect world.colony.gut.chambers[neck(world)].is_pinched and food_in(world, neck(world)) == food
  }

  world.lift(1)
  world.step()
  expect not world.colony.gut.chambers[neck(world)].is_pinched
  expect food_in(world, neck(world, ahead: Int(is_poke))) == food
}

test "after a longer hold, the morsel waits for the beat" {
  var world = tank_at(17.1)
  food = food_in(world, neck(world))
  hold(edit world, neck(world))
  run(edit world, 0.4)
  world.lift(1)
  run(edit world, 0.2)
  expect food_in(world, neck(world)) == food
}

type NoPoke = key_twice | cancelled | focus_lost

test "P, a cancelled touch and a lost focus leave the morsel until the beat" {
  var world = tank_at(17.1)
  food = food_in(world, neck(world))
  way = each(NoPoke.all)
  if way == :key_twice { world.toggle_neck_pinch() } else { hold(edit world, neck(world)) }

  if way == :key_twice { world.toggle_neck_pinch() }
  run(edit world, 0.1)
  if way == :cancelled { world.cancel(1) }
  if way == :focus_lost { world.lift_all() }

  // A finger that was taken away may still be reported as lifting.
  world.lift(1)
  for _ in 0..2 { world.step() }
  expect food_in(world, neck(world)) == food
  world.step()
  expect food_in(world, neck(world, ahead: 1)) == food
}

test "one finger pokes while another's food keeps falling" {
  var world = tank_at(10.0)
  world.press(1, far_corner, :firefly)
  run(edit world, 0.1)
  poke(edit world, neck(world))
  world.step()
  expect has_squeezed(world, neck(world))
  fallen = world.plankton.prey.count(prey => prey.flavor == :firefly)
  run(edit world, 1.0)
  expect world.plankton.prey.count(prey => prey.flavor == :firefly) == fallen + 7
  expect world.cards().map(card => (card.number, card.flavor)) == [(1, :firefly)]
}

test "a finger that slides pokes where it landed, and only if that was the stem" {
  is_on_stem = each(false, true)
  var world = tank_at(10.1)
  (stem, water) = (over(world, neck(world)), middle)
  world.press(1, if is_on_stem { stem } else { water }, :krill)
  world.drag(1, if is_on_stem { water } else { stem })
  world.step()
  world.lift(1)
  world.step()
  expect has_squeezed(world, neck(world)) == is_on_stem
}

test "a poke takes nothing out of someone else's pinch, or into it, and the chamber only flinches" {
  ahead = each(0, 1)
  var world = tank_at(17.1)
  hold(edit world, neck(world, ahead))
  var unpoked = copy world
  poke(edit world, neck(world))
  world.step()
  unpoked.step()
  expect world.colony.looks[neck(world)].tension > 0.9
    and unpoked.colony.looks[neck(world)].tension < 0.3
  for _ in 0..60 {
    expect world.colony.gut == unpoked.colony.gut and world.colony.waves == unpoked.colony.waves
    world.step()
    unpoked.step()
  }
}

test "a poke on the beat goes first, and only that beat is a step late" {
  var world = tank_at(17.1)
  food = food_in(world, neck(world))
  for _ in 0..8 { world.step() }
  poke(edit world, neck(world))

  // The beats are due in steps 1035 and 1050.
  for step in 1035..=1050 {
    world.step()
    ahead = if step == 1035 { 1 } else if step < 1050 { 2 } else { 3 }
    expect food_in(world, neck(world, ahead)) == food
  }
}

test "pokes that lift together all squeeze, but pass a morsel on by one chamber a step" {
  var world = tank_at(17.1)
  food = food_in(world, neck(world))
  for ahead in [0, 1, 3] { hold(edit world, neck(world, ahead), finger: ahead) }
  for finger in [0, 1, 3] { world.lift(finger) }
  world.step()
  expect food_in(world, neck(world, ahead: 1)) == food
    and has_squeezed(world, neck(world, ahead: 3))
  world.step()
  expect food_in(world, neck(world, ahead: 2)) == food
  world.step()
  expect food_in(world, neck(world, ahead: 2)) == food
}

test "a poke that has lifted still squeezes if the window then loses the focus" {
  var world = tank_at(10.1)
  poke(edit world, neck(world))
  world.lift_all()
  world.step()
  expect has_squeezed(world, neck(world))
}

test "a crowd that drums on the stem drops no food, and can't stop the beat or starve the colony" {
  set_time_limit(300s)
  var world = tank_at(20.0), rng = random.new(1), hungers = List<Int>()
  for _ in 0..60 * 60 {
    stem = world.colony.stem_chambers()
    released = world.plankton.released
    for _ in 0..10 { poke(edit world, stem[rng.below(stem.size)]) }
    expect world.plankton.released == released
    world.step()
    expect world.cards().is_empty()
    hungers.push(world.colony.gut.chambers[0].body?.hunger else panic("there's no float"))
  }

  // The float's hunger changes at every beat, and at no other time.
  beats = List.filled_by(hungers.size - 1, k => hungers[k] != hungers[k + 1]).count(it => it)
  expect 239 <= beats <= 240 and world.colony.bell_vigor() > 0.4
}

test "a poke's wave is seen to run from the neck toward the float" with test_tabs {
  set_time_limit(480s)
  var visit = visit_at(10.0)
  visit.look_closely()
  visit.skip(0.05)
  chambers = List.filled_by(4, ahead => neck(visit.twin, ahead))
  visit.draw_frame()
  relaxed = chambers.map(at => visit.color_beside(at, 1).b)
  visit.tap(visit.neck())

  // Each picture is taken just before the next chamber squeezes.
  for turn, seconds in [0.1, 0.2, 0.2, 0.2] {
    visit.skip(seconds)
    visit.draw_frame()
    for index in turn..4 {
      expect (visit.color_beside(chambers[index], 1).b < relaxed[index] - 40) == (index == turn)
    }
  }

  expect visit.tab.count(css(".trips li")) == 0
}

test "the tally is the same after a poke, and the morsel is seen in the next chamber"
    with test_tabs {
  set_time_limit(480s)
  var visit = visit_at(17.0)
  visit.look_closely()
  visit.skip(0.1)
  expect visit.tally() == ["42", "8", "34"]
  visit.tap(visit.neck())
  visit.next_frame()
  expect visit.tally() == ["42", "8", "34"]
  visit.draw_frame()
  colony = visit.twin.colony
  index = colony.gut.morsels.find_where(morsel => morsel.chamber == neck(visit.twin, ahead: 1))
    else panic("it hasn't moved")
  seen = colony.seen_morsels(visit.twin.sea())[index].at
  expect glows(visit.color(seen), colony.gut.morsels[index].flavor)
}

type Ending = finger_up | mouse_up | cancelled | focus_lost

test "a finger or a mouse pokes a card's morsel on, unless its touch is taken away" with test_tabs {
  set_time_limit(960s)
  ending = each(Ending.all)
  var visit = visit_at(20.0)
  visit.tap(vec2(0, 0))
  visit.skip(4.0)
  visit.look_closely()
  visit.skip(0.1)
  tab = visit.tab
  expect tab.texts(css(".trips li span")) == ["10 squeezes"]
  (x, y) = visit.on_screen(visit.place_of(morsel_of(visit.twin, 1).chamber))
  if ending is :mouse_up | :focus_lost {
    tab.point_at(css("canvas"), x, y)
    tab.pointer_down()
  } else {
    tab.finger_down(css("canvas"), x, y)
  }

  wait(50ms)
  expect tab.is_visible(when_pinched)
  match ending {
    :finger_up => tab.finger_up()
    :mouse_up => tab.pointer_up()
    :cancelled => tab.cancel_touch()
    :focus_lost => {
      tab.hide()
      tab.show()
      tab.pointer_up()
    }
  }

  // It's now 24.2 s, which is still before the beat.
  wait(50ms)
  squeezes = if ending is :finger_up | :mouse_up { 11 } else { 10 }
  expect tab.texts(css(".trips li span")) == ["{squeezes} squeezes"]
  expect not tab.is_visible(when_pinched)
}
