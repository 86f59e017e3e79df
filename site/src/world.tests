import random { Rng }
import ./anatomy { plan }
import ./body { Role }
import ./gut { Morsel }
import ./tank { jostle }

fn World.run(edit self, seconds: Int) {
  for _ in 0..seconds * 60 { @step() }
}

test "a colony that's left alone neither starves nor has its fill" {
  var world = World(1600, 1000)
  for _ in 0..30 {
    world.run(10)
    expect 0.4 < world.colony.bell_vigor() < 0.97
  }
}

// The screen is on all day, so this is the colony that most visitors meet.
fn full_grown(width: Int, height: Int) -> World {
  var world = World(width, height)
  for _ in 0..600 {
    if world.colony.joints.size == plan.size { return world }
    world.run(1)
  }

  panic("it's still growing after ten minutes")
}

fn World.hungers(self, role: Role) -> List<Int> {
  @colony.gut.chambers
    .filter_map(chamber => chamber.body)
    .filter(body => body.role == role)
    .map(body => Int(body.hunger))
}

test "a full-grown colony that's left alone neither starves nor has its fill, on any screen" {
  set_time_limit(600s)
  (width, height) = each((1600, 1000), (1080, 1920), (2560, 720))
  var world = full_grown(width, height), vigors = List<F32>()
  for _ in 0..420 {
    world.run(1)
    vigors.push(world.colony.bell_vigor())
    expect world.colony.bell_vigor() > 0.4
    for role in Role.all { expect world.hungers(role).all(hunger => hunger < 1000) }
  }

  // A shoal may fill it for a moment, but there's usually room for a visitor's food.
  expect vigors.sum() / 420 < 0.9
}

fn World.press_stem(edit self, finger: Int, rank: Int) -> Int {
  chamber = @colony.stem_chambers()[rank]
  @press(finger, @sea().to_window(@colony.joints[chamber].at), :krill)
  chamber
}

fn World.pinched(self) -> List<Int> {
  @colony.stem_chambers().filter(at => @colony.gut.chambers[at].is_pinched)
}

test "a tap on the water drops six prey, and a held finger seven more each second" {
  var world = World(1600, 1000)
  world.run(30)
  in_shoal = world.plankton.prey.count(prey => prey.flavor == :firefly)
  world.press(1, vec2(0.05, 0.9), :firefly)
  expect world.plankton.prey.count(prey => prey.flavor == :firefly) == in_shoal + 6
  for _ in 0..62 { world.step() }
  world.lift(1)
  world.run(1)
  expect world.plankton.prey.count(prey => prey.flavor == :firefly) == in_shoal + 13
  expect world.pinched().is_empty()
}

test "several visitors can pinch and feed at once, and a pinch lasts until its last finger lifts" {
  var world = World(1600, 1000)
  (neck, tail) = (world.press_stem(1, 13), world.press_stem(2, 40))
  _ = world.press_stem(3, 13)
  world.press(4, vec2(0.05, 0.9), :firefly)
  world.run(1)
  expect world.pinched() == [neck, tail]
  for finger in [1, 2, 4] { world.lift(finger) }
  world.step()
  expect world.pinched() == [neck]
  world.lift_all()
  world.step()
  expect world.pinched().is_empty()
}

// The vigor of each bell that's ahead of this chamber, and of each that's behind it.
fn World.bells_around(self, chamber: Int) -> (List<F32>, List<F32>) {
  bells = @colony.members(:bell)
  (
    bells.filter(at => at < chamber).map(at => @colony.looks[at].vigor),
    bells.filter(at => at > chamber).map(at => @colony.looks[at].vigor),
  )
}

test "a full-grown colony's big bells fade beyond a pinch, and each recovers, fed or not" {
  set_time_limit(240s)
  is_fed = each(false, true)
  var world = full_grown(1600, 1000)
  neck = world.press_stem(1, 13)
  if is_fed { world.press(2, vec2(0.5, 0.5), :krill) }
  world.run(45)
  (beyond, behind) = world.bells_around(neck)
  expect world.pinched() == [neck] and world.colony.gut.load(neck + 1) == 3
  expect beyond.size == 10 and beyond.all(vigor => vigor < 0.05)
  expect behind.size == 8 and behind.all(vigor => vigor > 0.4)

  world.lift(1)
  var brightest = copy beyond
  for _ in 0..30 {
    world.run(1)
    for bell, vigor in world.bells_around(neck).0 { brightest[bell] = max(brightest[bell], vigor) }
  }

  expect brightest.all(vigor => vigor > 0.8)
  expect world.colony.bell_vigor() > 0.6
}

test "a finger pinches the chamber under it, all along a full-grown stem" {
  set_time_limit(240s)
  var world = full_grown(1600, 1000)
  expect world.colony.stem_chambers().size == 64
  for rank in 0..64 {
    chamber = world.press_stem(1, rank)
    world.step()
    expect world.pinched() == [chamber]
    world.lift(1)
  }
}

test "a dragged stem follows the finger to the window's edge without tearing, and swims back" {
  var world = World(1600, 1000)
  held = world.press_stem(1, 30)
  world.drag(1, vec2(-3, 0.5))
  world.run(3)
  expect (world.sea().to_window(world.colony.joints[held].at) - vec2(0, 0.5)).length() < 0.02
  points = world.colony.stem_chambers().map(at => world.colony.joints[at].at)
  for rank in 1..points.size { expect (points[rank] - points[rank - 1]).length() < 4.3 }

  world.lift(1)
  world.run(10)
  expect world.sea().to_window(world.colony.joints[held].at).x > 0.5
}

type Percent = u8 where it <= 100

type Act =
  | press(Bool, Percent, Percent)
  | grab(Bool, Percent)
  | drag(Bool, Percent, Percent)
  | lift(Bool)
  | resize(u16, u16)

test "no touches or window sizes can throw the colony to infinity" (acts: List<Act>) {
  var world = World { colony: Colony(Sea(160, 100, 0.0)), width: 160, height: 100 }
  for act in acts {
    match act {
      :press(is_left, x, y) => world.press(Int(is_left), vec2(F32(x), F32(y)) / 100, :krill)
      :grab(is_left, rank) => _ = world.press_stem(Int(is_left), rank % 46)
      :drag(is_left, x, y) => world.drag(Int(is_left), vec2(F32(x), F32(y)) / 100)
      :lift(is_left) => world.lift(Int(is_left))
      :resize(width, height) => world.resize(width, height)
    }

    world.step()
    expect world.colony.joints.all(joint => joint.at.is_finite() and joint.heading.is_finite())
  }
}

test "the colony grows a chamber for every fourteen meals, and its new mouths fish too" {
  set_time_limit(120s)
  var world = World(1600, 1000)
  world.run(120)
  gut = world.colony.gut
  expect gut.digested.sum() > 140 and gut.chambers.size == 101 + gut.digested.sum() / 14

  world.run(300)
  expect world.colony.joints.size == 146
  expect world.colony.tentacles.map(tentacle => Int(tentacle.mouth)) == world.colony.members(:mouth)
}

test "a bud lets a medusa go at every second meal, and a feast brings many more of them" {
  var fed = World(1600, 1000), alone = World(1600, 1000)
  fed.press(1, vec2(0.5, 0.5), :firefly)
  fed.run(38)
  alone.run(38)
  expect fed.colony.medusae.size
    == fed.colony.members(:bud).sum(at => fed.colony.gut.digested[at] / 2)
  expect fed.colony.medusae.size >= alone.colony.medusae.size + 3
}

test "a shoal comes by after forty seconds, unless there's a visitor" {
  var alone = World(1600, 1000), visited = World(1600, 1000)
  _ = visited.press_stem(1, 13)
  visited.lift(1)
  alone.run(31)
  visited.run(31)
  expect alone.plankton.prey.count(prey => prey.flavor != :copepod) == 24
  expect visited.plankton.prey.all(prey => prey.flavor == :copepod)
}

// Takes a step, and returns the morsels that were swallowed in it.
fn World.step_and_swallow(edit self) -> List<Morsel> {
  before = @colony.gut.swallowed
  @step()
  @colony.gut.morsels.filter(morsel => morsel.id >= before)
}

fn in_clear_water() -> World { World { ..World(1600, 900), plankton: Plankton() } }

test "the food from a whole hand on the glass gets to the mouths" {
  set_time_limit(120s)
  var world = in_clear_water(), swallowed = 0
  for finger in 0..5 {
    world.press(finger, vec2(0.1 + F32(finger) * 0.02, 0.9), :firefly)
  }

  for _ in 0..30 * 60 {
    swallowed += world.step_and_swallow().count(morsel => morsel.flavor == :firefly)
  }

  expect swallowed >= 20
}

type Feeding = holding | drumming

test "however a crowd feeds it, the crowd's food gets in, and so does one other visitor's tap" {
  set_time_limit(300s)
  (fingers, feeding) = (each(3, 10), each(Feeding.all))
  corner = vec2(F32(each(0.05, 0.95)), F32(each(0.05, 0.95)))
  var world = in_clear_water(), crowds = 0, visitors = 0
  for tick in 0..30 * 60 {
    if tick == 0 or (feeding == :drumming and tick % 15 == 0) {
      for finger in 0..fingers { world.press(finger, corner, :firefly) }
    }

    if tick == 10 * 60 {
      world.press(10, vec2(0.5, 0.8), :krill)
      world.lift(10)
    }

    swallowed = world.step_and_swallow()
    crowds += swallowed.count(morsel => morsel.flavor == :firefly)
    visitors += swallowed.count(morsel => morsel.flavor == :krill)
    expect world.plankton.prey.size <= 200
  }

  expect crowds >= 20 and visitors >= 3
}

test "a pinch between two mouths fades the bells beyond it" {
  var world = World(1600, 1000)
  middle = world.press_stem(1, 30)
  world.run(60)
  (beyond, behind) = world.bells_around(middle)
  expect beyond.size == 12 and beyond.all(vigor => vigor < 0.05)
  expect behind.size == 3 and behind.all(vigor => vigor > 0.4)
}

// Holds the stem for two minutes and lets go. The bells that it parts from the mouth at `fed_rank`
// have to go dark and stay dark while the others get food, and then each has to light up again.
fn expect_fading(take world: World, pinched_rank: Int, fed_rank: Int) {
  stem = world.colony.stem_chambers()
  bells = world.colony.members(:bell)
  beyond = bells.filter(bell => {
    rank = stem.count(at => at < bell) - 1
    min(rank, fed_rank) <= pinched_rank <= max(rank, fed_rank)
  })

  _ = world.press_stem(1, pinched_rank)
  world.run(110)
  var dark = copy bells
  for _ in 0..15 {
    world.run(1)
    dark.retain(bell => world.colony.looks[bell].vigor < 0.05)
  }

  expect dark == beyond

  world.lift(1)
  for _ in 0..60 {
    if dark.is_empty() { break }
    world.run(1)
    dark.retain(bell => world.colony.looks[bell].vigor < 0.6)
  }

  expect dark.is_empty()
}

// The rank of the stem's chamber that each mouth hangs from.
const mouth_ranks = [17, 23, 29, 35, 41, 47, 53, 59]

test "wherever an unfed colony is pinched, the bells that are cut off from its fifth mouth fade" {
  set_time_limit(600s)
  world = if each(false, true) { full_grown(1600, 1000) } else { World(1600, 1000) }
  for rank in 0..world.colony.stem_chambers().size { expect_fading(world, rank, mouth_ranks[4]) }
}

test "whichever mouth a visitor fed, a pinch on either side of it fades the bells beyond" {
  set_time_limit(600s)
  var world = full_grown(1600, 1000)
  mouth = each(0..8)
  world.press(2, world.sea().to_window(world.colony.tentacles[mouth].points[0]), :krill)
  world.lift(2)
  world.run(10)
  for offset in [-9, -1, 1, 4] {
    expect_fading(world, mouth_ranks[mouth] + offset, mouth_ranks[mouth])
  }
}

test "a pinched float doesn't draw the food away from the bells behind it" {
  set_time_limit(120s)
  var world = World(1600, 1000)
  float = world.press_stem(1, 0)
  world.press(2, vec2(0.5, 0.5), :krill)
  world.run(120)
  expect world.bells_around(float).1.all(vigor => vigor > 0.4)
}

fn World.is_in_window(self, chamber: Int) -> Bool {
  (@sea().to_window(@colony.joints[chamber].at) - 0.5).max_abs_component() < 0.5
}

test "the stem stays in sight on a wall of three screens" {
  var world = World(5760, 1080)
  for _ in 0..60 {
    world.run(1)
    expect world.colony.stem_chambers().all(at => world.is_in_window(at))
  }
}

test "a neck that the keyboard holds stays in sight when the screen is turned" {
  var world = World(1920, 1080)
  world.toggle_neck_pinch()
  world.resize(1080, 1920)
  world.run(1)
  expect world.is_in_window(world.pinched()[0])
}

test "every chamber stays in a window of any shape, on every lap" {
  set_time_limit(600s)
  long_side = each(1080, 1440, 1920, 2560, 3840, 5760, 20000)
  (width, height) = each((long_side, 1080), (1080, long_side))
  var world = World(width, height)
  for _ in 0..1800 {
    world.run(1)
    for at in 0..world.colony.joints.size { expect world.is_in_window(at) }
  }
}

test "a held chamber keeps its place in the window, however the window changes" (
  rank: Percent,
  sizes: List<(u16, u16)>,
) {
  var world = World { colony: Colony(Sea(160, 100, 0.0)), width: 160, height: 100 }
  held = world.press_stem(1, rank % 46)
  finger = world.sea().to_window(world.colony.joints[held].at)
  for (width, height) in sizes {
    world.resize(width, height)
    world.step()
    expect (world.sea().to_window(world.colony.joints[held].at) - finger).length() < 0.001
  }
}

test "no shoal comes while a visitor holds the stem" {
  var world = in_clear_water()
  _ = world.press_stem(1, 13)
  world.run(41)
  expect world.plankton.prey.all(prey => prey.flavor == :copepod)
}

type Presence = on_stem | on_water | pinching_key | feeding_key

test "whatever a visitor does, the next shoal comes forty seconds after they've stopped" {
  presence = each(Presence.all)
  var world = in_clear_water()
  match presence {
    :on_stem => _ = world.press_stem(1, 13)
    :on_water => world.press(1, vec2(0.5, 0.8), :copepod)
    :pinching_key => world.toggle_neck_pinch()
    :feeding_key => world.feed_next_mouth(:copepod)
  }

  for second in 1..=90 {
    world.run(1)
    expect world.plankton.prey.any(prey => prey.flavor != :copepod) == (second == 90)
    if presence == :feeding_key and second <= 50 { world.feed_next_mouth(:copepod) }
    if second == 50 { world.lift_all() }
  }
}

test "every prey and morsel goes the same way, whether or not any is followed" {
  set_time_limit(300s)
  var followed = World(1600, 900), rng = random.new(1), meals = 0
  var plain = copy followed, same_rng = copy rng
  for _ in 0..120 {
    jostle(edit followed, edit rng)
    jostle(edit plain, edit same_rng)
    plain.trips = Trips()
    followed.run(1)
    plain.run(1)
    expect followed.colony == plain.colony and followed.plankton.prey == plain.plankton.prey
    meals += followed.cards().count(card => card.news is :eaten_by(_))
  }

  expect meals > 0
}

fn World.checksum(self, before: Int) -> Int {
  var numbers = List<Int>()
  for morsel in @colony.gut.morsels { numbers.extend([Int(morsel.id), Int(morsel.chamber)]) }
  for prey in @plankton.prey {
    at = prey.at * 100
    numbers.extend([
      Int(prey.id),
      at.x.to_int_clamped(-99999, 99999),
      at.y.to_int_clamped(-99999, 99999),
    ])
  }

  var sum = before
  for number in numbers { sum = (sum * 31 + number).floor_mod(1_000_000_007) }
  sum
}

// One visitor taps, holds or drags the water or the stem, or uses a key, and then lets go.
fn World.take_turn(edit self, edit rng: Rng, tick: Int) {
  (uv, flavor) = (vec2(F32(rng.float()), F32(rng.float())), Flavor.all[rng.below(3)])
  match (tick % 150, rng.below(8)) {
    (0, 0..=2) => @press(1, uv, flavor)
    (0, 3..=5) => _ = @press_stem(1, rng.below(46))
    (0, 6) => @feed_next_mouth(flavor)
    (0, 7) => @toggle_neck_pinch()
    (5 | 60, 0..=2) => @lift(1)
    (30, 0..=3) => @drag(1, uv)
    (90, 0..=3) => @cancel(1)
    (140, _) => @lift_all()
    else => {}
  }
}

// The checksum is a record of what the program did, and not something to take again when it fails.
test "with one finger at a time and room in the water, every prey and morsel goes where it did" {
  set_time_limit(300s)
  var world = World(1600, 900), rng = random.new(2), sum = 0, pokes = 0
  for tick in 0..300 * 60 {
    world.take_turn(edit rng, tick)
    pokes += world.colony.pokes.size
    world.step()
    expect world.plankton.prey.size < 200
    sum = world.checksum(sum)
  }

  expect pokes > 10 and sum == 140_933_100
}
