import ./tank { pixel, run, tank_at, tap }

test "food from the far corner finds a tentacle, is swallowed once, and colors a body" {
  var colony = Colony(Sea(160, 100, 0.0)), plankton = Plankton()
  plankton.release(vec2(-70, 44), :firefly)
  var ids = Set<Size>(), was_digested = false
  for tick in 0..50 * 60 {
    sea = Sea(160, 100, F64(tick) / 60.0)
    plankton.step(edit colony, sea, 1.0 / 60.0)
    colony.step([], sea, 1.0 / 60.0)
    for morsel in colony.gut.morsels {
      if morsel.flavor == :firefly { ids.add(morsel.id) }
    }

    if colony.looks.any(look => look.flash > 0 and look.tint.g > 0.9) { was_digested = true }
  }

  expect ids.size == 1 and was_digested
}

test "in crowded water, new food takes the place of older food" {
  sea = Sea(160, 100, 0.0)
  var colony = Colony(sea), plankton = Plankton()
  for _ in 0..300 { plankton.release(vec2(-70, 44), :krill) }
  plankton.step(edit colony, sea, 1.0 / 60.0)
  for _ in 0..5 { plankton.release(vec2(-70, 44), :firefly) }
  expect plankton.prey.size == 200
  expect plankton.prey.count(prey => prey.flavor == :firefly) == 5
}

test "each step tells which prey were swallowed in it, and the morsels that they became" {
  sea = Sea(160, 100, 0.0)
  var colony = Colony(sea), plankton = Plankton(), swallows = List<Swallow>()
  (near, far) = (copy colony.tentacles[1], copy colony.tentacles[4])
  plankton.release(far.point_at(20), :krill)
  plankton.release(near.point_at(0), :firefly)
  for _ in 0..20 * 60 {
    plankton.step(edit colony, sea, 1.0 / 60.0)
    colony.step([], sea, 1.0 / 60.0)
    swallows.extend(plankton.swallows)
  }

  expect swallows.map(swallow => swallow.morsel.id)
    == List.filled_by(colony.gut.swallowed, id => id)
  dropped =
    swallows.filter(swallow => swallow.morsel.flavor != :copepod).sorted_by(swallow => swallow.prey)
  expect dropped.map(swallow => (swallow.prey, swallow.morsel.flavor, swallow.morsel.chamber))
    == [(0, :krill, far.mouth), (1, :firefly, near.mouth)]
}

test "beside two held fingers, each of a tap's prey is swallowed or lasts its forty seconds" {
  set_time_limit(120s)
  var world = tank_at(10.0)
  world.press(1, pixel(800, 450), :krill)
  world.press(2, pixel(832, 450), :krill)
  run(edit world, 30.0)
  expect world.plankton.prey.size >= most_prey - 1

  first = world.plankton.released
  tap(edit world, pixel(1120, 450), flavor: :firefly)
  var swallowed = 0
  for _ in 0..40 * 60 {
    world.step()
    swallowed += world.plankton.swallows.count(swallow => first <= swallow.prey < first + 6)
    expect swallowed + world.plankton.prey.count(prey => first <= prey.id < first + 6) == 6
  }
}
