import ./tank { anywhere, pixel, run, tank_at, tap }

test "food from the far corner finds a tentacle, is swallowed once, and colors a body" {
  var colony = Colony(Sea(160, 100, 0.0)), plankton = Plankton()
  plankton.release(vec2(-70, 44), :firefly, :touch(0))
  var ids = Set<Size>(), was_digested = false
  for tick in 0..50 * 60 {
    sea = Sea(160, 100, F64(tick) / 60.0)
    plankton.step(edit colony, sea, 1.0 / 60.0)
    colony.step([], sea, 1.0 / 60.0)
    for morsel in colony.gut.morsels {
      if morsel.flavor == :firefly { ids.add(morsel.id) }
    }

    if colony.looks.any(look => look.flash > 0 and look.tint.g > 0.9) { was_digested = true }
  }

  expect ids.size == 1 and was_digested
}

test "in crowded water, new food takes the place of older food" {
  sea = Sea(160, 100, 0.0)
  var colony = Colony(sea), plankton = Plankton()
  for _ in 0..300 { plankton.release(vec2(-70, 44), :krill, :touch(0)) }
  plankton.step(edit colony, sea, 1.0 / 60.0)
  for _ in 0..5 { plankton.release(vec2(-70, 44), :firefly, :touch(300)) }
  expect plankton.prey.size == 200
  expect plankton.prey.count(prey => prey.flavor == :firefly) == 5
}

test "each step tells which prey were swallowed in it, and the morsels that they became" {
  sea = Sea(160, 100, 0.0)
  var colony = Colony(sea), plankton = Plankton(), swallows = List<Swallow>()
  (near, far) = (copy colony.tentacles[1], copy colony.tentacles[4])
  plankton.release(far.point_at(20), :krill, :touch(0))
  plankton.release(near.point_at(0), :firefly, :touch(1))
  for _ in 0..20 * 60 {
    plankton.step(edit colony, sea, 1.0 / 60.0)
    colony.step([], sea, 1.0 / 60.0)
    swallows.extend(plankton.swallows)
  }

  expect swallows.map(swallow => swallow.morsel.id)
    == List.filled_by(colony.gut.swallowed, id => id)
  dropped =
    swallows.filter(swallow => swallow.morsel.flavor != :copepod).sorted_by(swallow => swallow.prey)
  expect dropped.map(swallow => (swallow.prey, swallow.morsel.flavor, swallow.morsel.chamber))
    == [(0, :krill, far.mouth), (1, :firefly, near.mouth)]
}

test "beside two held fingers, each of a tap's prey is swallowed or lasts its forty seconds" {
  set_time_limit(120s)
  var world = tank_at(10.0)
  world.press(1, pixel(800, 450), :krill)
  world.press(2, pixel(832, 450), :krill)
  run(edit world, 30.0)
  expect world.plankton.prey.size >= most_prey - 1

  first = world.plankton.released
  tap(edit world, pixel(1120, 450), flavor: :firefly)
  var swallowed = 0
  for _ in 0..40 * 60 {
    world.step()
    swallowed += world.plankton.swallows.count(swallow => first <= swallow.prey < first + 6)
    expect swallowed + world.plankton.prey.count(prey => first <= prey.id < first + 6) == 6
  }
}

// The slow way to tell whose prey are whose, which doesn't ask them. `touches` has the number of
// the touch that dropped each, and `places` has where each touch landed.
type Ledger { touches: Map<Int, Int> = Map(), places: List<Vec2> = [], spared: Int = 0 }

fn Ledger.shares(self, prey: [Prey]) -> List<Int> {
  var shares = List.filled(@places.size, 0)
  for one in prey {
    if @touches.get(one.id) is some(touch) { shares[touch] += 1 }
  }

  shares
}

// Looks at what a touch or a step has done to the water. Only visitors drop krill here, as no shoal
// comes.
fn Ledger.audit(edit self, before: Plankton, after: Plankton, held: [Int]) {
  new = after.prey.filter(prey => prey.id >= before.released and prey.flavor == :krill)
  for prey in new {
    @touches[prey.id] = held.min_by(touch => (@places[touch] - prey.at).length())
      else panic("it fell from nobody's finger")
  }

  left = Set.of(after.prey.map(prey => prey.id) + after.swallows.map(swallow => swallow.prey))
  lost = before.prey.filter(prey => not left.has(prey.id) and prey.age < 39.9)
  if lost.is_empty() { return }
  most = @shares(before.prey + new)
  least = @shares(after.prey.filter(prey => prey.id < before.released))
  if least.all(share => share <= 6) { return }
  for prey in lost {
    if @touches.get(prey.id) is some(touch) { expect most[touch] > 6 }
  }

  @spared += most.count(share => 0 < share <= 6)
}

test "wherever a crowd taps, holds and lifts, only a touch with plenty loses any while there's one" {
  set_time_limit(300s)
  var world = tank_at(10.0), rng = random.new(each(0..12))
  var ledger = Ledger {}, held = Map<Int, Int>()
  center = anywhere(edit rng) * 0.6 + 0.2
  for tick in 0..30 * 60 {
    // The first four fingers mostly hold, and the others tap. Each has its own place.
    if tick % 20 == 0 {
      finger = rng.below(8)
      uv = center + direction(F32(finger) * tau / 8) * (if finger < 4 { 0.03 } else { 0.19 })
      before = copy world.plankton
      world.lift(finger)
      world.press(finger, uv, :krill)
      held[finger] = ledger.places.size
      ledger.places.push(world.sea().from_window(uv))
      ledger.audit(before, world.plankton, [held[finger]])
      if finger >= 4 or rng.below(4) == 0 { world.lift(finger) }
    }

    before = copy world.plankton
    world.step()
    ledger.audit(before, world.plankton, held.values())
  }

  expect ledger.spared > 100
}

// Fills the water with these, in order, each in its own patch, and the rest with thin wild food.
// Returns whose prey gives way to one more.
fn loser_among(patches: [(Source, Int)]) -> Source {
  var plankton = Plankton()
  for index, (source, count) in patches {
    for _ in 0..count { plankton.release(vec2(F32(index) * 12, 0), :krill, source) }
  }

  for index in plankton.prey.size..200 {
    plankton.release(vec2(F32(index) * 12, 0), :copepod, :wild)
  }

  before = copy plankton.prey
  plankton.release(vec2(0, 50), :firefly, :touch(200))
  lost = before.filter(was => not plankton.prey.any(prey => prey.id == was.id))
  expect lost.size == 1 and plankton.prey.size == 200
  lost[0].source
}

test "the thickest patch gives way, but not a touch of six while another has seven" {
  (tap, other, third) = (Source.touch(0), Source.touch(6), Source.touch(20))
  expect loser_among([(tap, 6), (other, 4), (other, 3)]) == other
  expect loser_among([(tap, 6), (other, 3), (other, 3)]) == tap
  expect loser_among([(tap, 6), (tap, 1), (other, 5), (other, 5)]) == tap
  expect loser_among([(tap, 6), (other, 4), (other, 4), (third, 5), (third, 2)]) == third

  // Wild food is nobody's touch, so it's never spared, and no touch is spared on its account.
  expect loser_among([(tap, 6), (other, 4), (other, 3), (:wild, 5)]) == :wild
  expect loser_among([(tap, 6), (:wild, 5)]) == tap
}
