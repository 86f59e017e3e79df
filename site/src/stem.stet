// The line of the stem, which follows a winding course around the tank.
import math { tau }
import shading { Vec2, direction, modulo, sin, vec2 }
import ./sea { Sea }

// The distance between two chambers.
pub const spacing = 3.5

// The course winds differently on each lap, and repeats after this many.
const laps = 10

// `points` has a place for each rank, and `angle` says how far the float is around the course.
pub type Stem { pub readonly points: List<Vec2> = [], angle: F32 = 0.35 }

pub fn Stem.new() -> Stem { Stem {} }

pub fn Stem.swim(edit self, sea: Sea, length: Size, distance: F32) {
  @angle = modulo(advance(sea, @angle, distance), laps * tau)
  @points = @resting_points(sea, length)
}

fn Stem.resting_points(self, sea: Sea, length: Size) -> List<Vec2> {
  var points = List<Vec2>(), angle = @angle
  for rank in 0..length {
    ripple =
      direction(angle) * (sin(F32(rank) * 0.33 - sea.time * 0.8) * min(F32(rank) * 0.04, 1.4))
    points.push(course(sea, angle) + ripple)
    angle = advance(sea, angle, -spacing)
  }

  points
}

// The course leaves room for the bells at the sides, and for the tentacles below. It's never very
// long and thin, since the stem would kink at its ends.
fn course(sea: Sea, angle: F32) -> Vec2 {
  room = (sea.size * 0.5 - vec2(13, 19)).max(vec2(22, 22))
  reach = room.min(vec2(room.y, room.x) * 2.6)
  winding = 0.84 + sin(angle * 2.3 + 1.5) * 0.09 + sin(angle * 4.1 + 0.5) * 0.07
  direction(angle) * reach * winding - vec2(0, 5)
}

// The angle that's a short distance farther along the course.
fn advance(sea: Sea, angle: F32, distance: F32) -> F32 {
  halfway = angle + distance * 0.5 / stretch_at(sea, angle)
  angle + distance / stretch_at(sea, halfway)
}

fn stretch_at(sea: Sea, angle: F32) -> F32 {
  (course(sea, angle + 0.01) - course(sea, angle - 0.01)).length() / 0.02
}
