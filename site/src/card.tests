import ./report { Report }
import ./tank { lips, middle, numbers, run, run_until, tank_at, tap, trip_of }
import ./world { World }

fn says(world: World, number: Int) -> Text {
  card = world.cards().first_where(card => card.number == number) else panic("there's no such card")
  "{card.words()} {card.squeezes}"
}

fn meal_of(world: World) -> Morsel {
  :eaten(meal) = trip_of(world, 1).stage else panic("it hasn't been eaten")
  meal
}

test "a morsel goes forty chambers to the hindmost big bell, and stalls on the way" {
  var world = tank_at(20.0)
  tap(edit world, middle)
  expect says(world, 1) == "Swimming to a mouth. 0"
  run(edit world, 1.4)
  expect says(world, 1) == "Swimming to a mouth. 0"
  run(edit world, 0.2)
  expect trip_of(world, 1).trail[0] == world.colony.members(:mouth)[4]
  run(edit world, 7.5)
  expect world.cards()[0].words() == "Two waves met head-on."
  run(edit world, 5.0)
  expect world.cards()[0].words() == "Two waves met head-on."

  run(edit world, 1.4)
  expect says(world, 1) == "A swimming bell ate it. 40"
  expect meal_of(world).chamber == world.colony.members(:bell)[9]
  report = Report(world.colony)
  expect (report.swallowed, report.in_gut, report.digested) == (78, 16, 62)
  run(edit world, 8.0)
  expect world.cards().is_empty()
}

test "a squeeze counts even in the instant that the morsel is swallowed" {
  var world = tank_at(12.0)
  world.toggle_neck_pinch()
  tap(edit world, middle)
  var sooner = copy world
  run_until(edit sooner, later => trip_of(later, 1).stage != :swimming)
  expect trip_of(sooner, 1).squeezes == 1
  expect trip_of(sooner, 1).trail[0] == world.colony.members(:mouth)[3]
  run(edit world, 4.75)
  expect says(world, 1) == "A swimming bell ate it. 9"
}

test "a bud's third meal lets no jellyfish go" {
  var world = tank_at(20.0)
  world.toggle_neck_pinch()
  tap(edit world, middle)
  run(edit world, 3.5)
  expect world.colony.gut.digested[meal_of(world).chamber] == 3 and numbers(world) == [1]
  while numbers(world) == [1] {
    expect says(world, 1) == "A bud ate it. 8"
    world.step()
  }
}

test "a morsel is stuck at a pinch until it's let go" {
  var world = tank_at(20.0)
  world.toggle_neck_pinch()
  run(edit world, 5.0)
  tap(edit world, lips(world, 0))
  run(edit world, 45.0)
  expect says(world, 1) == "Stuck at a pinch. 5"
  world.toggle_neck_pinch()
  run(edit world, 2.0)
  expect says(world, 1) == "A swimming bell ate it. 10"
}

test "food at a mouth that stays full gets away after forty seconds" {
  var world = tank_at(20.0)
  fork = world.colony.members(:mouth)[0] - 3
  world.press(1, world.sea().to_window(world.colony.joints[fork].at), :krill)
  run(edit world, 1.0)
  world.press(2, lips(world, 0), :krill)
  run(edit world, 5.0)
  world.lift(2)
  tap(edit world, lips(world, 0))
  food = trip_of(world, 2).food

  // A prey's age is added up in an F32, which takes one step more to reach forty.
  for _ in 0..=40 * 60 {
    expect world.plankton.prey.count(prey => food.has(prey.id)) == 6
    expect says(world, 2) == "Swimming to a mouth. 0"
    world.step()
  }

  expect says(world, 2) == "It got away. 0"
}
