import shading { vec2 }
import ./tank { brightness, pixel, run, tank_at }
import ./world { World }

test "the mood follows a pinch, the hunger after it, and a feast" {
  var world = World(1600, 1000)
  world.step()
  expect Report(world.colony).mood == :content
  world.toggle_neck_pinch()
  run(edit world, 40.0)
  expect Report(world.colony).mood == :pinched
  world.toggle_neck_pinch()
  world.step()
  expect Report(world.colony).mood == :hungry
  world.press(1, vec2(0.3, 0.5), :krill)
  world.press(2, vec2(0.55, 0.5), :krill)
  run(edit world, 40.0)
  expect Report(world.colony).mood == :stuffed
}

test "after a long pinch with a full gut, there isn't plenty for all until no bell is dark" {
  set_time_limit(120s)
  var world = tank_at(20.0)
  world.toggle_neck_pinch()
  world.press(1, pixel(640, 405), :krill)
  run(edit world, 120.0)
  world.toggle_neck_pinch()
  world.lift(1)
  run(edit world, 1.0)
  expect brightness(world)[..10].all(bell => bell < 0.1)
  expect Report(world.colony).mood.words
    == "Its bells have faded. Tap the water by a red mouth to feed it."

  var moods = [Mood.hungry].list()
  while brightness(world).any(bell => bell < 0.1) {
    mood = Report(world.colony).mood
    if moods.last() != mood { moods.push(mood) }
    world.step()
  }

  expect moods == [:hungry, :content] and Report(world.colony).mood == :stuffed
}
