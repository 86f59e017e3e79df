import ./handful { touch_at }

test "food from the far corner finds a tentacle, is swallowed once, and colors a body" {
  var colony = Colony(Sea(160, 100, 0.0)), plankton = Plankton()
  plankton.release(vec2(-70, 44), :firefly, touch_at(0))
  var ids = Set<Size>(), was_digested = false
  for tick in 0..50 * 60 {
    sea = Sea(160, 100, F64(tick) / 60.0)
    plankton.step(edit colony, sea, 1.0 / 60.0)
    colony.step([], sea, 1.0 / 60.0)
    for morsel in colony.gut.morsels {
      if morsel.flavor == :firefly { ids.add(morsel.id) }
    }

    if colony.looks.any(look => look.flash > 0 and look.tint.g > 0.9) { was_digested = true }
  }

  expect ids.size == 1 and was_digested
}

test "each step tells which prey were swallowed in it, and the morsels that they became" {
  sea = Sea(160, 100, 0.0)
  var colony = Colony(sea), plankton = Plankton(), swallows = List<Swallow>()
  (near, far) = (copy colony.tentacles[1], copy colony.tentacles[4])
  plankton.release(far.point_at(20), :krill, touch_at(0))
  plankton.release(near.point_at(0), :firefly, touch_at(1))
  for _ in 0..20 * 60 {
    plankton.step(edit colony, sea, 1.0 / 60.0)
    colony.step([], sea, 1.0 / 60.0)
    swallows.extend(plankton.swallows)
  }

  expect swallows.map(swallow => swallow.morsel.id)
    == List.filled_by(colony.gut.swallowed, id => id)
  dropped =
    swallows.filter(swallow => swallow.morsel.flavor != :copepod).sorted_by(swallow => swallow.prey)
  expect dropped.map(swallow => (swallow.prey, swallow.morsel.flavor, swallow.morsel.chamber))
    == [(0, :krill, far.mouth), (1, :firefly, near.mouth)]
}
