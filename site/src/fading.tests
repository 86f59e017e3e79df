// The bells beyond a pinch fade, and light up again when it's let go.
import shading { Vec2, vec2 }
import test_tabs
import ./tank {
  brightness, chamber_under, full_grown, hold, is_dark, lips, middle, neck, pinched, pixel, run,
  stem_at, tank_at, tap,
}
import ./visit { Visit, glows }
import ./world { World }

// The brightness of each bell that's ahead of this chamber, and of each that's behind it.
fn bells_around(world: World, chamber: Int) -> (List<F32>, List<F32>) {
  (all, ahead) = (brightness(world), world.colony.members(:bell).count(at => at < chamber))
  (all[..ahead].list(), all[ahead..].list())
}

test "a full-grown colony's big bells fade beyond a pinch, and each recovers, fed or not" {
  set_time_limit(240s)
  is_fed = each(false, true)
  var world = full_grown(1600, 1000)
  hold(edit world, neck(world))
  if is_fed { world.press(2, middle, :krill) }
  run(edit world, 45.0)
  (beyond, behind) = bells_around(world, neck(world))
  expect pinched(world) == [neck(world)] and world.colony.gut.load(neck(world) + 1) == 3
  expect beyond.size == 10 and beyond.all(vigor => vigor < 0.05)
  expect behind.size == 8 and behind.all(vigor => vigor > 0.4)

  world.lift(1)
  var brightest = copy beyond
  for _ in 0..30 {
    run(edit world, 1.0)
    for bell, vigor in bells_around(world, neck(world)).0 {
      brightest[bell] = max(brightest[bell], vigor)
    }
  }

  expect brightest.all(vigor => vigor > 0.8)
  expect world.colony.bell_vigor() > 0.6
}

test "a pinch between two mouths fades the bells beyond it" {
  var world = World(1600, 1000)
  held = stem_at(world, 30)
  hold(edit world, held)
  run(edit world, 60.0)
  (beyond, behind) = bells_around(world, held)
  expect beyond.size == 12 and beyond.all(vigor => vigor < 0.05)
  expect behind.size == 3 and behind.all(vigor => vigor > 0.4)
}

// Holds the stem for two minutes and lets go. The bells that it parts from the mouth at `fed_rank`
// have to go dark and stay dark while the others get food, and then each has to light up again.
fn expect_fading(take world: World, pinched_rank: Int, fed_rank: Int) {
  stem = world.colony.stem_chambers()
  bells = world.colony.members(:bell)
  beyond = bells.filter(bell => {
    rank = stem.count(at => at < bell) - 1
    min(rank, fed_rank) <= pinched_rank <= max(rank, fed_rank)
  })

  hold(edit world, stem[pinched_rank])
  run(edit world, 110.0)
  var dark = copy bells
  for _ in 0..15 {
    run(edit world, 1.0)
    dark.retain(bell => world.colony.looks[bell].vigor < 0.05)
  }

  expect dark == beyond

  world.lift(1)
  for _ in 0..60 {
    if dark.is_empty() { break }
    run(edit world, 1.0)
    dark.retain(bell => world.colony.looks[bell].vigor < 0.6)
  }

  expect dark.is_empty()
}

// The rank of the stem's chamber that each mouth hangs from.
const mouth_ranks = [17, 23, 29, 35, 41, 47, 53, 59]

test "wherever an unfed colony is pinched, the bells that are cut off from its fifth mouth fade" {
  set_time_limit(600s)
  world = if each(false, true) { full_grown(1600, 1000) } else { World(1600, 1000) }
  for rank in 0..world.colony.stem_chambers().size { expect_fading(world, rank, mouth_ranks[4]) }
}

test "whichever mouth a visitor fed, a pinch on either side of it fades the bells beyond" {
  set_time_limit(600s)
  var world = full_grown(1600, 1000)
  mouth = each(0..8)
  tap(edit world, lips(world, mouth))
  run(edit world, 10.0)
  for offset in [-9, -1, 1, 4] {
    expect_fading(world, mouth_ranks[mouth] + offset, mouth_ranks[mouth])
  }
}

test "a pinched float doesn't draw the food away from the bells behind it" {
  set_time_limit(120s)
  var world = World(1600, 1000)
  float = stem_at(world, 0)
  hold(edit world, float)
  world.press(2, middle, :krill)
  run(edit world, 120.0)
  expect bells_around(world, float).1.all(vigor => vigor > 0.4)
}

// At 20 s, one visitor pinches between two mouths, and others then hold the water at these places.
// Returns the brightness of the bells on each side of the pinch.
fn after_a_minute_of_feeding(places: [Vec2]) -> (List<F32>, List<F32>) {
  var world = tank_at(20.0)
  held = chamber_under(world, pixel(1185, 208)) else panic("that's water")
  world.press(0, pixel(1185, 208), :krill)
  for index, uv in places { world.press(index + 1, uv, :krill) }
  run(edit world, 60.0)
  bells_around(world, held)
}

test "feeding one side of a pinch lights that side alone, and feeding both lights every bell" {
  set_time_limit(120s)
  (ahead, behind) = after_a_minute_of_feeding([pixel(779, 405)])
  expect ahead.size == 12 and ahead.all(is_dark)
  expect behind.size == 3 and not behind.any(is_dark)

  (fed_ahead, fed_behind) = after_a_minute_of_feeding([pixel(779, 405), pixel(1427, 714)])
  expect (fed_ahead + fed_behind).count(bell => bell > 0.9) == 15
}

test "taps that overlap on the neck starve the big bells, and one finger's taps don't" {
  set_time_limit(120s)
  fingers = each(3, 1)
  var world = tank_at(20.0)

  // Each finger lands every fifteen steps, five after the one before it, and stays down for six.
  for step in 0..60 * 60 {
    for finger in 0..fingers {
      if step % 15 == finger * 5 { hold(edit world, neck(world), finger) }
      if step % 15 == (finger * 5 + 6) % 15 { world.lift(finger) }
    }

    world.step()
  }

  expect brightness(world).map(is_dark) == List.filled_by(15, bell => fingers == 3 and bell < 10)
}

test "a pinch fades the bells beyond it, until their share gets through" with test_tabs {
  set_time_limit(960s)
  var visit = Visit()
  bell = visit.best_fed_bell()
  visit.press(visit.neck())
  visit.press(vec2(10, -5), finger: 2)
  visit.watch(45)
  faded = visit.color_beyond(bell, 4.2)
  expect max(faded.r, faded.g) < 100
  near_bell = visit.twin.colony.members(:bell)[13]
  expect glows(visit.color_beyond(near_bell, 2.7), visit.twin.colony.looks[near_bell].last_meal)
  expect visit.color(visit.neck() + vec2(0, 4)).g > 180

  visit.lift()
  visit.watch(15)
  lit = visit.color_beyond(bell, 4.2)
  expect max(lit.r, lit.g) > 200
}

test "a full-grown colony is drawn to its tail, and fades and recovers at a pinch" with test_tabs {
  set_time_limit(3840s)
  var visit = Visit()
  visit.watch(270)
  visit.watch_until(growing => growing.joints.size == 146)
  colony = visit.twin.colony
  throat = visit.color_beyond(colony.members(:mouth)[7], 2.2)
  expect throat.r > 90 and throat.r > throat.g + 30
  expect visit.color(visit.place_of(stem_at(visit.twin, 63))).b > 80

  bell = visit.best_fed_bell()
  visit.press(visit.neck())
  visit.watch(45)
  faded = visit.color_beyond(bell, 4.2)
  expect max(faded.r, faded.g) < 100

  visit.lift()
  visit.watch_until(later => later.looks[bell].vigor > 0.8)
  lit = visit.color_beyond(bell, 4.2)
  expect max(lit.r, lit.g) > 200
}
