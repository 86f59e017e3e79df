// The fishing line that hangs from each mouth, with a glowing lure on each of its side threads.
import shading { Vec2, clamp, direction, mix, rgb, sin, smoothstep, vec2 }
import ./marks { Marks }
import ./pose { Joint }
import ./sea { Sea }

const links = 22
const bait_link = 6

// `mouth` is a chamber's number, and the first point is at its lips.
pub type Tentacle {
  pub readonly mouth: Size,
  pub readonly points: List<Vec2>,
  link_length: F32 = 0,
}

pub fn Tentacle.new(mouth: Size, at: Vec2) -> Tentacle {
  Tentacle { mouth, points: List.filled(links + 1, at) }
}

// The place that's this many links from the lips.
pub fn Tentacle.point_at(self, along: F32) -> Vec2 {
  link = along.floor().to_int_clamped(0, links - 1)
  @points[link].mix(@points[link + 1], along - F32(link))
}

// A place a little way down from the lips. F drops its food here, and the food that's near here
// counts as this mouth's.
pub fn Tentacle.bait(self) -> Vec2 { @point_at(bait_link) }

// Each point sinks and drifts, and is then pulled back to a link's length from the one before.
pub fn Tentacle.drift(edit self, mouth: Joint, sea: Sea, seconds: F32) {
  @points[0] = mouth.lips()
  @link_length = mix(@link_length, @wanted_length(sea) / links, seconds * 0.7)
  for k in 1..=links {
    outward = mouth.heading * (14 / F32(k * k))
    moved = @points[k] + (vec2(0, 2.6) + sea.current(@points[k]) + outward) * seconds
    @points[k] = @points[k - 1] + (moved - @points[k - 1]).normalize_or_zero() * @link_length
  }
}

// A tentacle slowly reaches out and draws in, and is shorter near the bottom of the tank.
fn Tentacle.wanted_length(self, sea: Sea) -> F32 {
  room = sea.size.y * 0.5 - @points[0].y
  clamp(room + 6, 14, 27 + sin(sea.time * 0.23 + F32(@mouth)) * 6)
}

// The lures flash more brightly the more `hunger` their mouth hears.
pub fn Tentacle.mark(self, edit marks: Marks, hunger: F32, sea: Sea) {
  for k in 1..=links {
    marks.thread(@points[k - 1], @points[k], mix(0.11, 0.05, F32(k) / links), rgb(0.6, 0.25, 0.3))
    if k >= 3 { @mark_lure(edit marks, k, hunger, sea) }
  }
}

fn Tentacle.mark_lure(self, edit marks: Marks, k: Size, hunger: F32, sea: Sea) {
  along = (@points[k] - @points[k - 1]).normalize_or_zero()
  side: F32 = if k % 2 == 0 { 1 } else { -1 }
  phase = F32(k) * 0.5 + F32(@mouth)
  length = @link_length * (0.3 + sin(F32(k) * 0.125) * 0.55)
  var tip = @points[k]
  for piece in 0..4 {
    angle = side * (1.35 - F32(piece) * 0.3) + sin(sea.time * 1.1 - phase - F32(piece) * 0.6) * 0.3
    next = tip + along.rotate(direction(angle)) * length
    marks.thread(tip, next, 0.04, rgb(0.14, 0.3, 0.55))
    tip = next
  }

  flash = smoothstep(0.6, 1, sin(sea.time * 2 + phase)) * hunger
  marks.spark(tip, 0.22, rgb(1, 0.14, 0.08) * (0.7 + flash * 3))
}
