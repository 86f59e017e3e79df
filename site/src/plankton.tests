test "food from the far corner finds a tentacle, is swallowed once, and colors a body" {
  var colony = Colony(Sea(160, 100, 0.0)), plankton = Plankton()
  plankton.release(vec2(-70, 44), :firefly)
  var ids = Set<Size>(), was_digested = false
  for tick in 0..50 * 60 {
    sea = Sea(160, 100, F64(tick) / 60.0)
    plankton.step(edit colony, sea, 1.0 / 60.0)
    colony.step([], sea, 1.0 / 60.0)
    for morsel in colony.gut.morsels {
      if morsel.flavor == :firefly { ids.add(morsel.id) }
    }

    if colony.looks.any(look => look.flash > 0 and look.tint.g > 0.9) { was_digested = true }
  }

  expect ids.size == 1 and was_digested
}

test "in crowded water, new food takes the place of older food" {
  sea = Sea(160, 100, 0.0)
  var colony = Colony(sea), plankton = Plankton()
  for _ in 0..300 { plankton.release(vec2(-70, 44), :krill) }
  plankton.step(edit colony, sea, 1.0 / 60.0)
  for _ in 0..5 { plankton.release(vec2(-70, 44), :firefly) }
  expect plankton.prey.size == 200
  expect plankton.prey.count(prey => prey.flavor == :firefly) == 5
}
