import shading { vec2 }
import ./world { World }

fn mood_after(edit world: World, seconds: Int) -> Mood {
  for _ in 0..=seconds * 60 { world.step() }
  Report(world.colony).mood
}

test "the mood follows a pinch, the hunger after it, and a feast" {
  var world = World(1600, 1000)
  expect mood_after(edit world, 0) == :content
  world.toggle_neck_pinch()
  expect mood_after(edit world, 40) == :pinched
  world.toggle_neck_pinch()
  expect mood_after(edit world, 0) == :hungry
  world.press(1, vec2(0.3, 0.5), :krill)
  world.press(2, vec2(0.55, 0.5), :krill)
  expect mood_after(edit world, 40) == :stuffed
}
