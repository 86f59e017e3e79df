import random
import shading { vec2 }
import test_tabs { css }
import ./gut { Flavor }
import ./tank {
  far_corner, hold, jostle, lips, middle, neck, numbers, over, pixel, run, run_until, tank_at, tap,
  trip_of,
}
import ./visit { visit_at }
import ./world { World, forget_trips }

fn marked(world: World, number: Int) -> Int {
  trip = trip_of(world, number)
  world.plankton.prey.count(prey => trip.marks_prey(prey.id))
}

test "a touch or F marks six prey, until the first of them is swallowed" {
  var world = tank_at(20.0)
  if each(false, true) { world.press(1, middle, :krill) } else { world.feed_next_mouth(:krill) }
  while trip_of(world, 1).stage == :swimming {
    expect marked(world, 1) == 6
    world.step()
  }

  expect trip_of(world, 1).stage is :in_gut(_) and marked(world, 1) == 0
}

test "four fingers all drop food, and the first three get trips" {
  var world = tank_at(20.0)
  before = world.plankton.prey.size
  for finger in 0..4 { world.press(finger, middle, Flavor.all[finger % 3]) }
  expect world.plankton.prey.size == before + 24
  expect world.trips.numbered().map(((number, trip)) => (number, trip.food.flavor))
    == [(1, :copepod), (2, :krill), (3, :firefly)]
}

test "a new trip takes the number of the one that ended earliest, and the others keep their time" {
  // Trip 2 is still under way if it's fed to the first mouth, and otherwise ends second.
  second = each(0, 3)
  var world = tank_at(5.0)
  for mouth in [0, second, 1, 2] { tap(edit world, lips(world, mouth)) }
  run_until(edit world, later => trip_of(later, 3).has_ended())
  for _ in 0..2 * 60 {
    expect not trip_of(world, 1).has_ended()
    world.step()
  }

  run(edit world, 1.0)
  expect world.trips.numbered().map(((_, trip)) => trip.has_ended()) == [true, second == 3, true]

  tap(edit world, far_corner, flavor: :firefly)
  expect trip_of(world, 3).food.flavor == :firefly and trip_of(world, 3).trail.is_empty()
  for _ in 1..7 * 60 { world.step() }
  expect trip_of(world, 1).has_ended()
  world.step()
  expect not numbers(world).has(1)
}

test "of trips that ended in the same step, the lowest gives up its number" {
  var world = tank_at(20.0)
  for _ in 0..3 { tap(edit world, pixel(48, 855)) }
  world.step()
  for _ in 0..60 { tap(edit world, pixel(48, 855), flavor: :copepod) }
  world.step()
  cards = world.cards()
  expect cards.map(card => card.words()) == ["It got away.", "It got away.", "It got away."]

  // That brings it to 24 s.
  for _ in 2..4 * 60 { world.step() }
  tap(edit world, pixel(800, 450), flavor: :firefly)
  expect trip_of(world, 1).food.flavor == :firefly and trip_of(world, 1).stage == :swimming
  expect world.cards()[1..] == cards[1..]
}

test "a free number is taken before that of a trip that has ended, the lowest first" {
  var world = tank_at(20.0)
  tap(edit world, middle)
  run_until(edit world, later => trip_of(later, 1).has_ended())
  tap(edit world, middle)
  expect numbers(world) == [1, 2] and trip_of(world, 1).has_ended()
  run(edit world, 8.0)
  expect numbers(world) == [2]
  tap(edit world, middle)
  expect numbers(world) == [1, 2]
}

test "there's never a trip with nobody there, or with only a pinch" {
  set_time_limit(120s)
  var world = tank_at(0.0)
  if each(false, true) { hold(edit world, neck(world)) }
  for _ in 0..300 * 60 {
    world.step()
    expect numbers(world).is_empty()
  }

  expect world.colony.gut.digested.sum() > 200
}

test "a finger that's held on the water for a minute starts one trip" {
  set_time_limit(120s)
  var world = tank_at(20.0)
  world.press(1, middle, :krill)
  food = trip_of(world, 1).food
  for _ in 0..60 * 60 {
    world.step()
    expect world.trips.numbered().all(((number, trip)) => number == 1 and trip.food == food)
  }
}

test "a trip whose prey are all crowded out gets away" {
  var world = tank_at(20.0)
  tap(edit world, far_corner)
  world.step()
  for _ in 0..40 { tap(edit world, far_corner) }
  world.step()
  expect trip_of(world, 1).stage == :got_away and trip_of(world, 2).stage == :swimming
}

test "a trip goes on through lifting, growth, dragging and resizing" {
  var world = tank_at(20.0)
  world.toggle_neck_pinch()
  run(edit world, 5.0)
  tap(edit world, lips(world, 0))
  size = world.colony.joints.size
  world.press(1, over(world, 0), :firefly)
  world.drag(1, vec2(0.2, 0.8))
  world.resize(390, 844)
  run_until(edit world, later => later.colony.joints.size > size and trip_of(later, 1).squeezes > 0)
  world.lift_all()
  expect numbers(world) == [1] and trip_of(world, 1).stage is :in_gut(_)
  run_until(edit world, later => trip_of(later, 1).stage is :eaten(_))
}

test "a tap two seconds after an ending only feeds, and one after four takes its number" {
  var world = tank_at(20.0)
  for uv in [pixel(800, 450), pixel(48, 700), pixel(1550, 850)] { tap(edit world, uv) }
  run(edit world, 12.0)
  cards = world.cards()
  expect cards[2].words() == "A swimming bell ate it."
  expect not trip_of(world, 1).has_ended() and not trip_of(world, 2).has_ended()

  before = world.plankton.prey.size
  tap(edit world, pixel(800, 450), flavor: :firefly)
  expect world.plankton.prey.size == before + 6 and world.cards() == cards
  run(edit world, 2.0)
  expect world.cards()[2] == cards[2]
  tap(edit world, pixel(800, 450), flavor: :firefly)
  expect world.cards()[2].flavor == :firefly and world.cards()[2].words() == "Swimming to a mouth."
}

test "an ending stays on its card through a tap two seconds later, and gives way after four"
    with test_tabs {
  set_time_limit(480s)
  var visit = visit_at(20.0)
  for (x, y) in [(800, 450), (48, 700), (1550, 760)] { visit.tap(visit.pixel(x, y)) }
  visit.choose(:firefly)
  while not trip_of(visit.twin, 3).has_ended() { visit.next_frame() }
  for words in ["A swimming bell ate it.", "Swimming to a mouth."] {
    visit.skip(2.0)
    visit.tap(vec2(0, 0))
    expect visit.tab.texts(css("li.trip-3 p")) == [words]
  }
}

test "when someone taps or presses F at every step, each ending is up for just three seconds" {
  set_time_limit(240s)
  is_key = each(false, true)
  var world = tank_at(20.0), steps_read = [0, 0, 0], endings = 0
  for _ in 0..60 * 60 {
    if is_key { world.feed_next_mouth(:krill) } else { tap(edit world, middle) }
    for number in numbers(world) {
      edit steps = steps_read[number - 1]
      if trip_of(world, number).has_ended() {
        steps += 1
      } else if steps > 0 {
        expect steps == 3 * 60
        (steps, endings) = (0, endings + 1)
      }
    }

    world.step()
  }

  expect endings >= 3
}

test "every prey and morsel goes the same way, whether or not any is followed" {
  set_time_limit(300s)
  var followed = World(1600, 900), rng = random.new(1), meals = 0
  var plain = copy followed, same_rng = copy rng
  for _ in 0..120 {
    jostle(edit followed, edit rng)
    jostle(edit plain, edit same_rng)
    forget_trips(edit plain)
    run(edit followed, 1.0)
    run(edit plain, 1.0)
    expect followed.colony == plain.colony and followed.plankton.prey == plain.plankton.prey
    meals += followed.cards().count(card => card.news is :eaten_by(_))
  }

  expect meals > 0
}
