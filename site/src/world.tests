fn World.run(edit self, seconds: Int) {
  for _ in 0..seconds * 60 { @step() }
}

test "a colony that's left alone neither starves nor has its fill" {
  var world = World(1600, 1000)
  for _ in 0..30 {
    world.run(10)
    expect 0.4 < world.colony.bell_vigor() < 0.97
  }
}

test "food from the far corner finds a tentacle, is swallowed once, and colors a body" {
  var world = World(1600, 1000)
  world.run(40)
  world.plankton.release(vec2(-70, 44), :firefly)
  var ids = Set<Size>(), was_digested = false
  for _ in 0..50 * 60 {
    world.step()
    for morsel in world.colony.gut.morsels {
      if morsel.flavor == :firefly { ids.add(morsel.id) }
    }

    if world.colony.looks.any(look => look.flash > 0 and look.tint.g > 0.9) { was_digested = true }
  }

  expect ids.size == 1 and was_digested
}

test "in crowded water, new food takes the place of the oldest" {
  var world = World(1600, 1000)
  for _ in 0..300 { world.plankton.release(vec2(-70, 44), :krill) }
  world.step()
  for _ in 0..5 { world.plankton.release(vec2(-70, 44), :firefly) }
  expect world.plankton.prey.size == 200
  expect world.plankton.prey.count(prey => prey.flavor == :firefly) == 5
}
