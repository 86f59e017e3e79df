import math { tau }
import random
import shading { Vec2, direction, vec2 }
import test_tabs { css }
import ./colony { Colony }
import ./gut { Morsel }
import ./handful { touch_at }
import ./plankton { Plankton }
import ./sea { Sea }
import ./tank { anywhere, pixel, run, tally, tank_at, tap }
import ./visit { visit_at }
import ./world { World, in_clear_water }

test "in crowded water, new food takes the place of older food" {
  sea = Sea(160, 100, 0.0)
  var colony = Colony(sea), plankton = Plankton()
  for _ in 0..300 { plankton.release(vec2(-70, 44), :krill, touch_at(0)) }
  plankton.step(edit colony, sea, 1.0 / 60.0)
  for _ in 0..5 { plankton.release(vec2(-70, 44), :firefly, touch_at(300)) }
  expect plankton.prey.size == 200
  expect plankton.prey.count(prey => prey.flavor == :firefly) == 5
}

// Fills the water with these, in order, each in its own patch, and the rest with thin wild food.
// Returns whose prey gives way to one more.
fn loser_among(patches: [(Source, Int)]) -> Source {
  var plankton = Plankton()
  for index, (source, count) in patches {
    for _ in 0..count { plankton.release(vec2(F32(index) * 12, 0), :krill, source) }
  }

  for index in plankton.prey.size..200 {
    plankton.release(vec2(F32(index) * 12, 0), :copepod, :wild)
  }

  before = copy plankton.prey
  plankton.release(vec2(0, 50), :firefly, touch_at(200))
  lost = before.filter(was => not plankton.prey.any(prey => prey.id == was.id))
  expect lost.size == 1 and plankton.prey.size == 200
  lost[0].source
}

test "the thickest patch gives way, but not a touch of six while another has seven" {
  (tap, other, third) = (touch_at(0), touch_at(6), touch_at(20))
  expect loser_among([(tap, 6), (other, 4), (other, 3)]) == other
  expect loser_among([(tap, 6), (other, 3), (other, 3)]) == tap
  expect loser_among([(tap, 6), (tap, 1), (other, 5), (other, 5)]) == tap
  expect loser_among([(tap, 6), (other, 4), (other, 4), (third, 5), (third, 2)]) == third

  // Wild food is nobody's touch, so it's never spared, and no touch is spared on its account.
  expect loser_among([(tap, 6), (other, 4), (other, 3), (:wild, 5)]) == :wild
  expect loser_among([(tap, 6), (:wild, 5)]) == tap
}

// The slow way to tell whose prey are whose, which doesn't ask them. `touches` has the number of
// the touch that dropped each, and `places` has where each touch landed.
type Ledger { touches: Map<Int, Int> = Map(), places: List<Vec2> = [], spared: Int = 0 }

fn Ledger.shares(self, prey: [Prey]) -> List<Int> {
  var shares = List.filled(@places.size, 0)
  for one in prey {
    if @touches.get(one.id) is some(touch) { shares[touch] += 1 }
  }

  shares
}

// Looks at what a touch or a step has done to the water. Only visitors drop krill here, as no shoal
// comes.
fn Ledger.audit(edit self, before: Plankton, after: Plankton, held: [Int]) {
  new = after.prey.filter(prey => prey.id >= before.released and prey.flavor == :krill)
  for prey in new {
    @touches[prey.id] = held.min_by(touch => (@places[touch] - prey.at).length())
      else panic("it fell from nobody's finger")
  }

  left = Set.of(after.prey.map(prey => prey.id) + after.swallows.map(swallow => swallow.prey))
  lost = before.prey.filter(prey => not left.has(prey.id) and prey.age < 39.9)
  if lost.is_empty() { return }
  most = @shares(before.prey + new)
  least = @shares(after.prey.filter(prey => prey.id < before.released))
  if least.all(share => share <= 6) { return }
  for prey in lost {
    if @touches.get(prey.id) is some(touch) { expect most[touch] > 6 }
  }

  @spared += most.count(share => 0 < share <= 6)
}

test "wherever a crowd taps, holds and lifts, only a touch with plenty loses any while there's one" {
  set_time_limit(300s)
  var world = tank_at(10.0), rng = random.new(each(0..12))
  var ledger = Ledger {}, held = Map<Int, Int>()
  center = anywhere(edit rng) * 0.6 + 0.2
  for tick in 0..30 * 60 {
    // The first four fingers mostly hold, and the others tap. Each has its own place.
    if tick % 20 == 0 {
      finger = rng.below(8)
      uv = center + direction(F32(finger) * tau / 8) * (if finger < 4 { 0.03 } else { 0.19 })
      before = copy world.plankton
      world.lift(finger)
      world.press(finger, uv, :krill)
      held[finger] = ledger.places.size
      ledger.places.push(world.sea().from_window(uv))
      ledger.audit(before, world.plankton, [held[finger]])
      if finger >= 4 or rng.below(4) == 0 { world.lift(finger) }
    }

    before = copy world.plankton
    world.step()
    ledger.audit(before, world.plankton, held.values())
  }

  expect ledger.spared > 100
}

// Takes a step, and returns the morsels that were swallowed in it.
fn step_and_swallow(edit world: World) -> List<Morsel> {
  before = world.colony.gut.swallowed
  world.step()
  world.colony.gut.morsels.filter(morsel => morsel.id >= before)
}

test "the food from a whole hand on the glass gets to the mouths" {
  set_time_limit(120s)
  var world = in_clear_water(), swallowed = 0
  for finger in 0..5 {
    world.press(finger, vec2(0.1 + F32(finger) * 0.02, 0.9), :firefly)
  }

  for _ in 0..30 * 60 {
    swallowed += step_and_swallow(edit world).count(morsel => morsel.flavor == :firefly)
  }

  expect swallowed >= 20
}

type Feeding = holding | drumming

test "however a crowd feeds it, the crowd's food gets in, and so does one other visitor's tap" {
  set_time_limit(300s)
  (fingers, feeding) = (each(3, 10), each(Feeding.all))
  corner = vec2(F32(each(0.05, 0.95)), F32(each(0.05, 0.95)))
  var world = in_clear_water(), crowds = 0, visitors = 0
  for tick in 0..30 * 60 {
    if tick == 0 or (feeding == :drumming and tick % 15 == 0) {
      for finger in 0..fingers { world.press(finger, corner, :firefly) }
    }

    if tick == 10 * 60 { tap(edit world, vec2(0.5, 0.8)) }
    swallowed = step_and_swallow(edit world)
    crowds += swallowed.count(morsel => morsel.flavor == :firefly)
    visitors += swallowed.count(morsel => morsel.flavor == :krill)
    expect world.plankton.prey.size <= 200
  }

  expect crowds >= 20 and visitors >= 3
}

test "beside two held fingers, each of a tap's prey is swallowed or lasts its forty seconds" {
  set_time_limit(120s)
  var world = tank_at(10.0)
  world.press(1, pixel(800, 450), :krill)
  world.press(2, pixel(832, 450), :krill)
  run(edit world, 30.0)
  expect world.plankton.prey.size >= most_prey - 1

  first = world.plankton.released
  tap(edit world, pixel(1120, 450), flavor: :firefly)
  var swallowed = 0
  for _ in 0..40 * 60 {
    world.step()
    swallowed += world.plankton.swallows.count(swallow => first <= swallow.prey < first + 6)
    expect swallowed + world.plankton.prey.count(prey => first <= prey.id < first + 6) == 6
  }
}

test "beside five held fingers, the water stays full and a tap's morsel gets into a sated colony" {
  set_time_limit(120s)
  var world = tank_at(20.0)
  for finger, x in [700, 750, 800, 850, 900] { world.press(finger, pixel(x, 450), :krill) }
  run(edit world, 30.0)
  tap(edit world, pixel(1120, 450), flavor: :firefly)
  run(edit world, 30.0)
  expect world.plankton.prey.size == 200 and tally(world) == (313, 127, 186)
  expect world.cards().map(card => (card.number, card.flavor, card.squeezes, card.words()))
    == [(2, :firefly, 10, "Nobody's hungry yet.")]
}

test "beside two held fingers, a tap's card goes on to follow its morsel" with test_tabs {
  set_time_limit(480s)
  var visit = visit_at(10.0)
  visit.press(visit.pixel(800, 450), finger: 2)
  visit.press(visit.pixel(832, 450), finger: 3)
  visit.skip(30.0)
  visit.choose(:firefly)
  visit.tap(visit.pixel(1120, 450))
  visit.skip(1.0)
  expect visit.tab.texts(css(".trips li:has(.food-firefly) p")) == ["Swimming to a mouth."]
  visit.watch_until(colony => colony.gut.morsels.any(morsel => morsel.flavor == :firefly))
  card = visit.twin.cards().first_where(card => card.flavor == :firefly) else panic("it has gone")
  expect card.news is not :swimming | :got_away
  expect visit.tab.texts(css(".trips li:has(.food-firefly) p")) == [card.words()]
}
