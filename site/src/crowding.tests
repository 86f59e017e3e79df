// Who gives way when the water is full.
import shading { vec2 }
import test_tabs { css }
import ./gut { Morsel }
import ./tank { pixel, run, tally, tank_at, tap }
import ./visit { visit_at }
import ./world { World, in_clear_water }

// Takes a step, and returns the morsels that were swallowed in it.
fn step_and_swallow(edit world: World) -> List<Morsel> {
  before = world.colony.gut.swallowed
  world.step()
  world.colony.gut.morsels.filter(morsel => morsel.id >= before)
}

test "the food from a whole hand on the glass gets to the mouths" {
  set_time_limit(120s)
  var world = in_clear_water(), swallowed = 0
  for finger in 0..5 {
    world.press(finger, vec2(0.1 + F32(finger) * 0.02, 0.9), :firefly)
  }

  for _ in 0..30 * 60 {
    swallowed += step_and_swallow(edit world).count(morsel => morsel.flavor == :firefly)
  }

  expect swallowed >= 20
}

type Feeding = holding | drumming

test "however a crowd feeds it, the crowd's food gets in, and so does one other visitor's tap" {
  set_time_limit(300s)
  (fingers, feeding) = (each(3, 10), each(Feeding.all))
  corner = vec2(F32(each(0.05, 0.95)), F32(each(0.05, 0.95)))
  var world = in_clear_water(), crowds = 0, visitors = 0
  for tick in 0..30 * 60 {
    if tick == 0 or (feeding == :drumming and tick % 15 == 0) {
      for finger in 0..fingers { world.press(finger, corner, :firefly) }
    }

    if tick == 10 * 60 { tap(edit world, vec2(0.5, 0.8)) }
    swallowed = step_and_swallow(edit world)
    crowds += swallowed.count(morsel => morsel.flavor == :firefly)
    visitors += swallowed.count(morsel => morsel.flavor == :krill)
    expect world.plankton.prey.size <= 200
  }

  expect crowds >= 20 and visitors >= 3
}

test "beside five held fingers, the water stays full and a tap's morsel gets into a sated colony" {
  set_time_limit(120s)
  var world = tank_at(20.0)
  for finger, x in [700, 750, 800, 850, 900] { world.press(finger, pixel(x, 450), :krill) }
  run(edit world, 30.0)
  tap(edit world, pixel(1120, 450), flavor: :firefly)
  run(edit world, 30.0)
  expect world.plankton.prey.size == 200 and tally(world) == (313, 127, 186)
  expect world.cards().map(card => (card.number, card.flavor, card.squeezes, card.words()))
    == [(2, :firefly, 10, "Nobody's hungry yet.")]
}

test "beside two held fingers, a tap's card goes on to follow its morsel" with test_tabs {
  set_time_limit(480s)
  var visit = visit_at(10.0)
  visit.press(visit.pixel(800, 450), finger: 2)
  visit.press(visit.pixel(832, 450), finger: 3)
  visit.skip(30.0)
  visit.choose(:firefly)
  visit.tap(visit.pixel(1120, 450))
  visit.skip(1.0)
  expect visit.tab.texts(css(".trips li:has(.food-firefly) p")) == ["Swimming to a mouth."]
  visit.watch_until(colony => colony.gut.morsels.any(morsel => morsel.flavor == :firefly))
  card = visit.twin.cards().first_where(card => card.flavor == :firefly) else panic("it has gone")
  expect card.news is not :swimming | :got_away
  expect visit.tab.texts(css(".trips li:has(.food-firefly) p")) == [card.words()]
}
