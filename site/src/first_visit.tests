// The first visit that README.md describes, begun at several times and on several screens.
import ./report { Report }
import ./tank { brightness, is_dark, middle, run, tap }
import ./visit { ordinary_advice, when_faded, when_pinched }
import ./world { World }

fn advice(world: World) -> Text { Report(world.colony).advice.words }

test "a first visit goes as the README shows" {
  set_time_limit(120s)
  (width, height) = each((1600, 900), (1280, 800), (390, 844))
  var world = World(width, height), sayings = List<Text>()
  expect advice(world) == ordinary_advice
  run(edit world, each(2.0, 20.0, 45.0))

  tap(edit world, middle)
  for _ in 0..30 {
    if world.cards().first() is some(card) { sayings.push(card.words()) }
    run(edit world, 1.0)
  }

  expect sayings[0] == "Swimming to a mouth." and sayings[sayings.size - 1].contains(" ate it")

  world.toggle_neck_pinch()
  run(edit world, 60.0)
  expect advice(world) == when_pinched and brightness(world)[..10].all(is_dark)

  world.toggle_neck_pinch()
  world.step()
  expect advice(world) == when_faded
  run(edit world, 30.0)
  expect not brightness(world).any(is_dark)
}
