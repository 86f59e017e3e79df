// The line of the stem, which follows a winding course around the tank.
import math { tau }
import shading { Vec2, clamp, direction, modulo, sin, vec2 }
import ./sea { Sea }

// The distance between two chambers.
const spacing = 3.5

// The course winds differently on each lap, and repeats after this many.
const laps = 10

// `points` has a place for each rank, and `strays` says how far each has been dragged off the
// course. `angle` is how far the float has come around it.
pub type Stem { pub readonly points: List<Vec2> = [], strays: List<Vec2> = [], angle: F32 = 0.6 }

pub fn Stem.new() -> Stem { Stem {} }

pub fn Stem.swim(edit self, sea: Sea, length: Size, distance: F32) {
  @angle = modulo(advance(sea, @angle, distance), laps * tau)
  @strays.grow_by(length - @strays.size, @strays.last() else Vec2.zero())
  @points = @resting_points(sea, length)
  for rank, edit point in @points { point += @strays[rank] }
}

// Smooths out the bends that a finger has left, and lets the stem drift back to its course.
pub fn Stem.relax(edit self, seconds: F32) {
  before = copy @strays
  for rank, edit stray in @strays {
    between = before[max(rank - 1, 0)].mix(before[min(rank + 1, before.size - 1)], 0.5)
    stray = stray.mix(between, seconds * 40) * (1 - seconds * 0.4)
  }
}

// Puts one point under a finger, and the rest follow it like a rope.
pub fn Stem.pull(edit self, rank: Size, finger: Vec2) {
  @nudge(rank, finger - @points[rank])
  for behind in rank + 1..@points.size { @follow(behind, behind - 1) }
  for ahead in reverse 0..rank { @follow(ahead, ahead + 1) }
}

fn Stem.follow(edit self, rank: Size, leader: Size) {
  link = @points[rank] - @points[leader]
  @nudge(
    rank,
    link.normalize_or_zero() * clamp(link.length(), spacing * 0.75, spacing * 1.2) - link,
  )
}

fn Stem.nudge(edit self, rank: Size, by: Vec2) {
  @points[rank] += by
  @strays[rank] += by
}

fn Stem.resting_points(self, sea: Sea, length: Size) -> List<Vec2> {
  var points = List<Vec2>(), angle = @angle
  for rank in 0..length {
    ripple =
      direction(angle) * (sin(F32(rank) * 0.33 - sea.time * 0.8) * min(F32(rank) * 0.04, 1.4))
    points.push(course(sea, angle) + ripple)
    angle = advance(sea, angle, -spacing)
  }

  points
}

// The course leaves room for the bells at the sides, and for the placard and tentacles. It's a
// blunt oval that winds along its longer sides, and it's never very thin, since the stem would
// kink.
fn course(sea: Sea, angle: F32) -> Vec2 {
  room =
    vec2(sea.size.x * 0.5 - 16, max(sea.size.y * 0.26, sea.size.y * 0.5 - 33)).max(vec2(20, 20))
  reach = room.min(vec2(room.y, room.x) * 2.8)
  oval = direction(angle).map(x => x * (1.14 - 0.14 * x * x)) * reach
  bend = vec2(sin(oval.y * 0.07 + angle * 0.3), sin(oval.x * 0.075 + angle * 0.4 + 1))
  oval + bend * vec2(reach.y, reach.x).map(side => min(side * 0.1, 4.5)) - vec2(0, 3)
}

// The angle that's a short distance farther along the course.
fn advance(sea: Sea, angle: F32, distance: F32) -> F32 {
  halfway = angle + distance * 0.5 / stretch_at(sea, angle)
  angle + distance / stretch_at(sea, halfway)
}

fn stretch_at(sea: Sea, angle: F32) -> F32 {
  (course(sea, angle + 0.01) - course(sea, angle - 0.01)).length() / 0.02
}
