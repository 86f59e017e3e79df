// What the colony lives on when nobody feeds it.
import shading { vec2 }
import ./body { Role }
import ./gut { hungers }
import ./tank { full_grown, hold, neck, poke, run }
import ./world { World, in_clear_water }

test "a colony that's left alone neither starves nor has its fill" {
  var world = World(1600, 1000)
  for _ in 0..30 {
    run(edit world, 10.0)
    expect 0.4 < world.colony.bell_vigor() < 0.97
  }
}

test "a full-grown colony that's left alone neither starves nor has its fill, on any screen" {
  set_time_limit(600s)
  (width, height) = each((1600, 1000), (1080, 1920), (2560, 720))
  var world = full_grown(width, height), vigors = List<F32>()
  for _ in 0..420 {
    run(edit world, 1.0)
    vigors.push(world.colony.bell_vigor())
    expect world.colony.bell_vigor() > 0.4
    for role in Role.all {
      expect hungers(world.colony.gut, role).all(hunger => hunger < 1000)
    }
  }

  // A shoal may fill it for a moment, but there's usually room for a visitor's food.
  expect vigors.sum() / 420 < 0.9
}

test "a shoal comes by after forty seconds, unless there's a visitor" {
  var alone = World(1600, 1000), visited = World(1600, 1000)
  poke(edit visited, neck(visited))
  run(edit alone, 31.0)
  run(edit visited, 31.0)
  expect alone.plankton.prey.count(prey => prey.flavor != :copepod) == 24
  expect visited.plankton.prey.all(prey => prey.flavor == :copepod)
}

type Presence = on_stem | on_water | pinching_key | feeding_key

test "whatever a visitor does, the next shoal comes forty seconds after they've stopped" {
  presence = each(Presence.all)
  var world = in_clear_water()
  match presence {
    :on_stem => hold(edit world, neck(world))
    :on_water => world.press(1, vec2(0.5, 0.8), :copepod)
    :pinching_key => world.toggle_neck_pinch()
    :feeding_key => world.feed_next_mouth(:copepod)
  }

  for second in 1..=90 {
    run(edit world, 1.0)
    expect world.plankton.prey.any(prey => prey.flavor != :copepod) == (second == 90)
    if presence == :feeding_key and second <= 50 { world.feed_next_mouth(:copepod) }
    if second == 50 { world.lift_all() }
  }
}
