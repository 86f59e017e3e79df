import random { Rng }
import ./tank { anywhere, hold, stem_at }

// These three belong with the kit in tank.tests, but only this file can set a world's fields.

// A tank with no prey in it.
pub fn in_clear_water() -> World { World { ..World(1600, 900), plankton: Plankton() } }

// A small tank that's quick to make, for tests that generate many.
pub fn without_head_start() -> World {
  World { colony: Colony(Sea(160, 100, 0.0)), width: 160, height: 100 }
}

pub fn forget_trips(edit world: World) { world.trips = Trips() }

fn checksum(world: World, before: Int) -> Int {
  var numbers = List<Int>()
  for morsel in world.colony.gut.morsels { numbers.extend([Int(morsel.id), Int(morsel.chamber)]) }
  for prey in world.plankton.prey {
    at = prey.at * 100
    numbers.extend([
      Int(prey.id),
      at.x.to_int_clamped(-99999, 99999),
      at.y.to_int_clamped(-99999, 99999),
    ])
  }

  var sum = before
  for number in numbers { sum = (sum * 31 + number).floor_mod(1_000_000_007) }
  sum
}

// One visitor taps, holds or drags the water or the stem, or uses a key, and then lets go.
fn take_turn(edit world: World, edit rng: Rng, tick: Int) {
  (uv, flavor) = (anywhere(edit rng), Flavor.all[rng.below(3)])
  match (tick % 150, rng.below(8)) {
    (0, 0..=2) => world.press(1, uv, flavor)
    (0, 3..=5) => hold(edit world, stem_at(world, rng.below(46)))
    (0, 6) => world.feed_next_mouth(flavor)
    (0, 7) => world.toggle_neck_pinch()
    (5 | 60, 0..=2) => world.lift(1)
    (30, 0..=3) => world.drag(1, uv)
    (90, 0..=3) => world.cancel(1)
    (140, _) => world.lift_all()
    else => {}
  }
}

// The checksum is a record of what the program did, and not something to take again when it fails.
test "with one finger at a time and room in the water, every prey and morsel goes where it did" {
  set_time_limit(300s)
  var world = World(1600, 900), rng = random.new(2), sum = 0, pokes = 0
  for tick in 0..300 * 60 {
    take_turn(edit world, edit rng, tick)
    pokes += world.colony.pokes.size
    world.step()
    expect world.plankton.prey.size < 200
    sum = checksum(world, sum)
  }

  expect pokes > 10 and sum == 140_933_100
}
