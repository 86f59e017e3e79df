import random { Rng }
import ./body { Role }
import ./gut { Morsel, hungers }
import ./tank {
  anywhere, brightness, full_grown, hold, jostle, lips, middle, neck, over, pinched, poke, run,
  stem_at, tap,
}

test "a colony that's left alone neither starves nor has its fill" {
  var world = World(1600, 1000)
  for _ in 0..30 {
    run(edit world, 10.0)
    expect 0.4 < world.colony.bell_vigor() < 0.97
  }
}

test "a full-grown colony that's left alone neither starves nor has its fill, on any screen" {
  set_time_limit(600s)
  (width, height) = each((1600, 1000), (1080, 1920), (2560, 720))
  var world = full_grown(width, height), vigors = List<F32>()
  for _ in 0..420 {
    run(edit world, 1.0)
    vigors.push(world.colony.bell_vigor())
    expect world.colony.bell_vigor() > 0.4
    for role in Role.all {
      expect hungers(world.colony.gut, role).all(hunger => hunger < 1000)
    }
  }

  // A shoal may fill it for a moment, but there's usually room for a visitor's food.
  expect vigors.sum() / 420 < 0.9
}

// The brightness of each bell that's ahead of this chamber, and of each that's behind it.
fn bells_around(world: World, chamber: Int) -> (List<F32>, List<F32>) {
  (all, ahead) = (brightness(world), world.colony.members(:bell).count(at => at < chamber))
  (all[..ahead].list(), all[ahead..].list())
}

test "a full-grown colony's big bells fade beyond a pinch, and each recovers, fed or not" {
  set_time_limit(240s)
  is_fed = each(false, true)
  var world = full_grown(1600, 1000)
  hold(edit world, neck(world))
  if is_fed { world.press(2, middle, :krill) }
  run(edit world, 45.0)
  (beyond, behind) = bells_around(world, neck(world))
  expect pinched(world) == [neck(world)] and world.colony.gut.load(neck(world) + 1) == 3
  expect beyond.size == 10 and beyond.all(vigor => vigor < 0.05)
  expect behind.size == 8 and behind.all(vigor => vigor > 0.4)

  world.lift(1)
  var brightest = copy beyond
  for _ in 0..30 {
    run(edit world, 1.0)
    for bell, vigor in bells_around(world, neck(world)).0 {
      brightest[bell] = max(brightest[bell], vigor)
    }
  }

  expect brightest.all(vigor => vigor > 0.8)
  expect world.colony.bell_vigor() > 0.6
}

type Percent = u8 where it <= 100

type Act =
  | press(Bool, Percent, Percent)
  | grab(Bool, Percent)
  | drag(Bool, Percent, Percent)
  | lift(Bool)
  | resize(u16, u16)

test "no touches or window sizes can throw the colony to infinity" (acts: List<Act>) {
  var world = World { colony: Colony(Sea(160, 100, 0.0)), width: 160, height: 100 }
  for act in acts {
    match act {
      :press(is_left, x, y) => world.press(Int(is_left), vec2(F32(x), F32(y)) / 100, :krill)
      :grab(is_left, rank) => hold(edit world, stem_at(world, rank % 46), finger: Int(is_left))
      :drag(is_left, x, y) => world.drag(Int(is_left), vec2(F32(x), F32(y)) / 100)
      :lift(is_left) => world.lift(Int(is_left))
      :resize(width, height) => world.resize(width, height)
    }

    world.step()
    expect world.colony.joints.all(joint => joint.at.is_finite() and joint.heading.is_finite())
  }
}

test "the colony grows a chamber for every fourteen meals, and its new mouths fish too" {
  set_time_limit(120s)
  var world = World(1600, 1000)
  run(edit world, 120.0)
  gut = world.colony.gut
  expect gut.digested.sum() > 140 and gut.chambers.size == 101 + gut.digested.sum() / 14

  run(edit world, 300.0)
  expect world.colony.joints.size == 146
  expect world.colony.tentacles.map(tentacle => Int(tentacle.mouth)) == world.colony.members(:mouth)
}

test "a bud lets a medusa go at every second meal, and a feast brings many more of them" {
  var fed = World(1600, 1000), alone = World(1600, 1000)
  fed.press(1, middle, :firefly)
  run(edit fed, 38.0)
  run(edit alone, 38.0)
  expect fed.colony.medusae.size
    == fed.colony.members(:bud).sum(at => fed.colony.gut.digested[at] / 2)
  expect fed.colony.medusae.size >= alone.colony.medusae.size + 3
}

test "a shoal comes by after forty seconds, unless there's a visitor" {
  var alone = World(1600, 1000), visited = World(1600, 1000)
  poke(edit visited, neck(visited))
  run(edit alone, 31.0)
  run(edit visited, 31.0)
  expect alone.plankton.prey.count(prey => prey.flavor != :copepod) == 24
  expect visited.plankton.prey.all(prey => prey.flavor == :copepod)
}

// Takes a step, and returns the morsels that were swallowed in it.
fn step_and_swallow(edit world: World) -> List<Morsel> {
  before = world.colony.gut.swallowed
  world.step()
  world.colony.gut.morsels.filter(morsel => morsel.id >= before)
}

fn in_clear_water() -> World { World { ..World(1600, 900), plankton: Plankton() } }

test "the food from a whole hand on the glass gets to the mouths" {
  set_time_limit(120s)
  var world = in_clear_water(), swallowed = 0
  for finger in 0..5 {
    world.press(finger, vec2(0.1 + F32(finger) * 0.02, 0.9), :firefly)
  }

  for _ in 0..30 * 60 {
    swallowed += step_and_swallow(edit world).count(morsel => morsel.flavor == :firefly)
  }

  expect swallowed >= 20
}

type Feeding = holding | drumming

test "however a crowd feeds it, the crowd's food gets in, and so does one other visitor's tap" {
  set_time_limit(300s)
  (fingers, feeding) = (each(3, 10), each(Feeding.all))
  corner = vec2(F32(each(0.05, 0.95)), F32(each(0.05, 0.95)))
  var world = in_clear_water(), crowds = 0, visitors = 0
  for tick in 0..30 * 60 {
    if tick == 0 or (feeding == :drumming and tick % 15 == 0) {
      for finger in 0..fingers { world.press(finger, corner, :firefly) }
    }

    if tick == 10 * 60 { tap(edit world, vec2(0.5, 0.8)) }
    swallowed = step_and_swallow(edit world)
    crowds += swallowed.count(morsel => morsel.flavor == :firefly)
    visitors += swallowed.count(morsel => morsel.flavor == :krill)
    expect world.plankton.prey.size <= 200
  }

  expect crowds >= 20 and visitors >= 3
}

test "a pinch between two mouths fades the bells beyond it" {
  var world = World(1600, 1000)
  held = stem_at(world, 30)
  hold(edit world, held)
  run(edit world, 60.0)
  (beyond, behind) = bells_around(world, held)
  expect beyond.size == 12 and beyond.all(vigor => vigor < 0.05)
  expect behind.size == 3 and behind.all(vigor => vigor > 0.4)
}

// Holds the stem for two minutes and lets go. The bells that it parts from the mouth at `fed_rank`
// have to go dark and stay dark while the others get food, and then each has to light up again.
fn expect_fading(take world: World, pinched_rank: Int, fed_rank: Int) {
  stem = world.colony.stem_chambers()
  bells = world.colony.members(:bell)
  beyond = bells.filter(bell => {
    rank = stem.count(at => at < bell) - 1
    min(rank, fed_rank) <= pinched_rank <= max(rank, fed_rank)
  })

  hold(edit world, stem[pinched_rank])
  run(edit world, 110.0)
  var dark = copy bells
  for _ in 0..15 {
    run(edit world, 1.0)
    dark.retain(bell => world.colony.looks[bell].vigor < 0.05)
  }

  expect dark == beyond

  world.lift(1)
  for _ in 0..60 {
    if dark.is_empty() { break }
    run(edit world, 1.0)
    dark.retain(bell => world.colony.looks[bell].vigor < 0.6)
  }

  expect dark.is_empty()
}

// The rank of the stem's chamber that each mouth hangs from.
const mouth_ranks = [17, 23, 29, 35, 41, 47, 53, 59]

test "wherever an unfed colony is pinched, the bells that are cut off from its fifth mouth fade" {
  set_time_limit(600s)
  world = if each(false, true) { full_grown(1600, 1000) } else { World(1600, 1000) }
  for rank in 0..world.colony.stem_chambers().size { expect_fading(world, rank, mouth_ranks[4]) }
}

test "whichever mouth a visitor fed, a pinch on either side of it fades the bells beyond" {
  set_time_limit(600s)
  var world = full_grown(1600, 1000)
  mouth = each(0..8)
  tap(edit world, lips(world, mouth))
  run(edit world, 10.0)
  for offset in [-9, -1, 1, 4] {
    expect_fading(world, mouth_ranks[mouth] + offset, mouth_ranks[mouth])
  }
}

test "a pinched float doesn't draw the food away from the bells behind it" {
  set_time_limit(120s)
  var world = World(1600, 1000)
  float = stem_at(world, 0)
  hold(edit world, float)
  world.press(2, middle, :krill)
  run(edit world, 120.0)
  expect bells_around(world, float).1.all(vigor => vigor > 0.4)
}

fn is_in_window(world: World, chamber: Int) -> Bool {
  (over(world, chamber) - 0.5).max_abs_component() < 0.5
}

test "the stem stays in sight on a wall of three screens" {
  var world = World(5760, 1080)
  for _ in 0..60 {
    run(edit world, 1.0)
    expect world.colony.stem_chambers().all(at => is_in_window(world, at))
  }
}

test "a neck that the keyboard holds stays in sight when the screen is turned" {
  var world = World(1920, 1080)
  world.toggle_neck_pinch()
  world.resize(1080, 1920)
  run(edit world, 1.0)
  expect is_in_window(world, pinched(world)[0])
}

test "every chamber stays in a window of any shape, on every lap" {
  set_time_limit(600s)
  long_side = each(1080, 1440, 1920, 2560, 3840, 5760, 20000)
  (width, height) = each((long_side, 1080), (1080, long_side))
  var world = World(width, height)
  for _ in 0..1800 {
    run(edit world, 1.0)
    for at in 0..world.colony.joints.size { expect is_in_window(world, at) }
  }
}

test "a held chamber keeps its place in the window, however the window changes" (
  rank: Percent,
  sizes: List<(u16, u16)>,
) {
  var world = World { colony: Colony(Sea(160, 100, 0.0)), width: 160, height: 100 }
  held = stem_at(world, rank % 46)
  hold(edit world, held)
  finger = over(world, held)
  for (width, height) in sizes {
    world.resize(width, height)
    world.step()
    expect (over(world, held) - finger).length() < 0.001
  }
}

test "no shoal comes while a visitor holds the stem" {
  var world = in_clear_water()
  hold(edit world, neck(world))
  run(edit world, 41.0)
  expect world.plankton.prey.all(prey => prey.flavor == :copepod)
}

type Presence = on_stem | on_water | pinching_key | feeding_key

test "whatever a visitor does, the next shoal comes forty seconds after they've stopped" {
  presence = each(Presence.all)
  var world = in_clear_water()
  match presence {
    :on_stem => hold(edit world, neck(world))
    :on_water => world.press(1, vec2(0.5, 0.8), :copepod)
    :pinching_key => world.toggle_neck_pinch()
    :feeding_key => world.feed_next_mouth(:copepod)
  }

  for second in 1..=90 {
    run(edit world, 1.0)
    expect world.plankton.prey.any(prey => prey.flavor != :copepod) == (second == 90)
    if presence == :feeding_key and second <= 50 { world.feed_next_mouth(:copepod) }
    if second == 50 { world.lift_all() }
  }
}

test "every prey and morsel goes the same way, whether or not any is followed" {
  set_time_limit(300s)
  var followed = World(1600, 900), rng = random.new(1), meals = 0
  var plain = copy followed, same_rng = copy rng
  for _ in 0..120 {
    jostle(edit followed, edit rng)
    jostle(edit plain, edit same_rng)
    plain.trips = Trips()
    run(edit followed, 1.0)
    run(edit plain, 1.0)
    expect followed.colony == plain.colony and followed.plankton.prey == plain.plankton.prey
    meals += followed.cards().count(card => card.news is :eaten_by(_))
  }

  expect meals > 0
}

fn checksum(world: World, before: Int) -> Int {
  var numbers = List<Int>()
  for morsel in world.colony.gut.morsels { numbers.extend([Int(morsel.id), Int(morsel.chamber)]) }
  for prey in world.plankton.prey {
    at = prey.at * 100
    numbers.extend([
      Int(prey.id),
      at.x.to_int_clamped(-99999, 99999),
      at.y.to_int_clamped(-99999, 99999),
    ])
  }

  var sum = before
  for number in numbers { sum = (sum * 31 + number).floor_mod(1_000_000_007) }
  sum
}

// One visitor taps, holds or drags the water or the stem, or uses a key, and then lets go.
fn take_turn(edit world: World, edit rng: Rng, tick: Int) {
  (uv, flavor) = (anywhere(edit rng), Flavor.all[rng.below(3)])
  match (tick % 150, rng.below(8)) {
    (0, 0..=2) => world.press(1, uv, flavor)
    (0, 3..=5) => hold(edit world, stem_at(world, rng.below(46)))
    (0, 6) => world.feed_next_mouth(flavor)
    (0, 7) => world.toggle_neck_pinch()
    (5 | 60, 0..=2) => world.lift(1)
    (30, 0..=3) => world.drag(1, uv)
    (90, 0..=3) => world.cancel(1)
    (140, _) => world.lift_all()
    else => {}
  }
}

// The checksum is a record of what the program did, and not something to take again when it fails.
test "with one finger at a time and room in the water, every prey and morsel goes where it did" {
  set_time_limit(300s)
  var world = World(1600, 900), rng = random.new(2), sum = 0, pokes = 0
  for tick in 0..300 * 60 {
    take_turn(edit world, edit rng, tick)
    pokes += world.colony.pokes.size
    world.step()
    expect world.plankton.prey.size < 200
    sum = checksum(world, sum)
  }

  expect pokes > 10 and sum == 140_933_100
}
