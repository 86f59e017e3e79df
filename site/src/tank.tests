// Helps the tests of trips to handle a world, with no page.
import random { Rng }
import shading { Vec2, vec2 }
import ./gut { Flavor }
import ./trip { Trip }
import ./world { World }

pub const middle = vec2(0.5, 0.5)
pub const far_corner = vec2(0.03, 0.95)

// The tank of 1600 by 900, this long after the colony appears.
pub fn tank_at(seconds: F64) -> World {
  var world = World(1600, 900)
  run(edit world, seconds)
  world
}

pub fn pixel(x: Int, y: Int) -> Vec2 { vec2(F32(x) / 1600, F32(y) / 900) }

pub fn run(edit world: World, seconds: F64) {
  for _ in 0..((seconds * 60.0).round().to_int() else panic("that's no time")) { world.step() }
}

pub fn run_until(edit world: World, has_happened: fn(World) -> Bool) {
  for _ in 0..120 * 60 {
    if has_happened(world) { return }
    world.step()
  }

  panic("it hasn't happened in two minutes")
}

pub fn tap(edit world: World, uv: Vec2, flavor: Flavor = :krill) {
  world.press(99, uv, flavor)
  world.lift(99)
}

pub fn lips(world: World, mouth: Int) -> Vec2 {
  world.sea().to_window(world.colony.tentacles[mouth].points[0])
}

pub fn over(world: World, chamber: Int) -> Vec2 {
  world.sea().to_window(world.colony.joints[chamber].at)
}

pub fn poke(edit world: World, chamber: Int) { tap(edit world, over(world, chamber)) }

pub fn numbers(world: World) -> List<Int> { world.trips.numbered().map(((number, _)) => number) }

pub fn trip_of(world: World, number: Int) -> Trip {
  world.trips.slots[number - 1] else panic("there's no trip {number}")
}

// Someone in a crowd does something. The crowd only ever drops copepods.
pub fn jostle(edit world: World, edit rng: Rng) {
  (finger, uv) = (rng.below(6), vec2(F32(rng.float()), F32(rng.float())))
  joint = world.colony.joints[rng.below(world.colony.joints.size)]
  match rng.below(12) {
    0 => world.press(finger, world.sea().to_window(joint.at), :copepod)
    1 => world.drag(finger, uv)
    2..=3 => world.feed_next_mouth(:copepod)
    4..=8 => world.press(finger, uv, :copepod)
    else => world.lift(finger)
  }
}
