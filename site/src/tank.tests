// The kit for any test of a world that has no page. visit.tests is the kit for the page.
import random { Rng }
import shading { Vec2, vec2 }
import ./anatomy { neck_rank, plan }
import ./gut { Flavor, Morsel }
import ./report { Report }
import ./trip { Trip }
import ./world { World }

// Making a tank, and letting time pass.

// The tank of 1600 by 900, this long after the colony appears.
pub fn tank_at(seconds: F64) -> World {
  var world = World(1600, 900)
  run(edit world, seconds)
  world
}

// The screen is on all day, so this is the colony that most visitors meet.
pub fn full_grown(width: Int, height: Int) -> World {
  var world = World(width, height)
  for _ in 0..600 {
    if world.colony.joints.size == plan.size { return world }
    run(edit world, 1.0)
  }

  panic("it's still growing after ten minutes")
}

pub fn run(edit world: World, seconds: F64) {
  for _ in 0..((seconds * 60.0).round().to_int() else panic("that's no time")) { world.step() }
}

pub fn run_until(edit world: World, has_happened: fn(World) -> Bool) {
  for _ in 0..120 * 60 {
    if has_happened(world) { return }
    world.step()
  }

  panic("it hasn't happened in two minutes")
}

// Chambers.

// The stem's chamber that's this many behind the float.
pub fn stem_at(world: World, rank: Int) -> Int { world.colony.stem_chambers()[rank] }

// The chamber that P pinches, or the one that's this many ahead of it, toward the float.
pub fn neck(world: World, ahead: Int = 0) -> Int { stem_at(world, neck_rank - ahead) }

// The chamber that a finger here would pinch, or none if it's water.
pub fn chamber_under(world: World, uv: Vec2) -> Size? {
  world.colony.chamber_under(world.sea().from_window(uv))
}

// Places, from (0, 0) to (1, 1) across the window.

pub const middle = vec2(0.5, 0.5)
pub const far_corner = vec2(0.03, 0.95)

// A pixel of the tank of 1600 by 900.
pub fn pixel(x: Int, y: Int) -> Vec2 { vec2(F32(x) / 1600, F32(y) / 900) }

pub fn anywhere(edit rng: Rng) -> Vec2 { vec2(F32(rng.float()), F32(rng.float())) }

pub fn over(world: World, chamber: Int) -> Vec2 {
  world.sea().to_window(world.colony.joints[chamber].at)
}

// Mouths are counted from the float, starting at 0.
pub fn lips(world: World, mouth: Int) -> Vec2 {
  world.sea().to_window(world.colony.tentacles[mouth].points[0])
}

// Touches.

pub fn tap(edit world: World, uv: Vec2, flavor: Flavor = :krill) {
  world.press(99, uv, flavor)
  world.lift(99)
}

pub fn poke(edit world: World, chamber: Int) { tap(edit world, over(world, chamber)) }

// Puts a finger on a chamber, and leaves it there.
pub fn hold(edit world: World, chamber: Int, finger: Int = 1) {
  world.press(finger, over(world, chamber), :krill)
}

// Someone in a crowd does something. The crowd only ever drops copepods.
pub fn jostle(edit world: World, edit rng: Rng) {
  (finger, uv) = (rng.below(6), anywhere(edit rng))
  chamber = rng.below(world.colony.joints.size)
  match rng.below(12) {
    0 => world.press(finger, over(world, chamber), :copepod)
    1 => world.drag(finger, uv)
    2..=3 => world.feed_next_mouth(:copepod)
    4..=8 => world.press(finger, uv, :copepod)
    else => world.lift(finger)
  }
}

// Reading the tank.

pub fn pinched(world: World) -> List<Int> {
  world.colony.stem_chambers().filter(at => world.colony.gut.chambers[at].is_pinched)
}

// Each bell's, from 0 to 1, in order from the float. The ten big bells come first.
pub fn brightness(world: World) -> List<F32> {
  world.colony.members(:bell).map(at => world.colony.looks[at].vigor)
}

pub fn is_dark(bell: F32) -> Bool { bell < 0.1 }

// What's been swallowed, what's in the gut and what's been digested.
pub fn tally(world: World) -> (Int, Int, Int) {
  report = Report(world.colony)
  (report.swallowed, report.in_gut, report.digested)
}

// The numbers of the trips that are on the screen.
pub fn numbers(world: World) -> List<Int> { world.trips.numbered().map(((number, _)) => number) }

pub fn trip_of(world: World, number: Int) -> Trip {
  world.trips.slots[number - 1] else panic("there's no trip {number}")
}

pub fn morsel_of(world: World, number: Int) -> Morsel {
  :in_gut(morsel) = trip_of(world, number).stage else panic("it isn't in the gut")
  morsel
}

pub fn meal_of(world: World, number: Int) -> Morsel {
  :eaten(meal) = trip_of(world, number).stage else panic("it hasn't been eaten")
  meal
}
