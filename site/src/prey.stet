// One piece of food in the water. It swims toward the nearest tentacle, sticks to it, and is
// reeled in to the mouth.
import math { tau }
import random { Rng }
import shading { Vec2, direction, sin, smoothstep }
import ./gut { Flavor }
import ./handful { Source }
import ./look { color_of }
import ./marks { Marks }
import ./sea { Sea }
import ./tentacle { Tentacle }

const life_seconds = 40
const sticking_distance = 2
const links_reeled_per_second = 8

// `along` counts a tentacle's links from the lips.
pub data Hook { tentacle: Size, along: F32 }

// Prey are numbered in the order that they were released. One has a `hook` once it has stuck.
pub type Prey {
  pub readonly id: Size,
  pub readonly at: Vec2,
  pub readonly flavor: Flavor,
  pub readonly source: Source,
  pub readonly age: F32 = 0,
  pub readonly hook: Hook? = none,
  velocity: Vec2,
  phase: F32,
}

// It darts off in any direction, so that food which is dropped together scatters.
pub fn Prey.new(id: Size, at: Vec2, flavor: Flavor, source: Source, edit rng: Rng) -> Prey {
  velocity = direction(F32(rng.float()) * tau) * (3 + F32(rng.float()) * 7)
  Prey { id, at, flavor, source, velocity, phase: F32(rng.float()) * tau }
}

pub fn Prey.is_gone(self) -> Bool { @age >= life_seconds }

// It ages, and swims until it sticks. Wild prey shun the tentacles whose numbers are in `cut_off`.
pub fn Prey.step(edit self, tentacles: [Tentacle], cut_off: [Int], sea: Sea, seconds: F32) {
  @age += seconds
  if @hook is not none { return }

  nearest = @nearest_hook(tentacles, cut_off)
  toward = tentacles[nearest.tentacle].point_at(nearest.along) - @at
  dart = 4 + smoothstep(0.3, 1, sin(@age * 5 + @phase)) * 9
  heading = toward.normalize_or_zero().rotate(direction(sin(@age * 1.3 + @phase * 3) * 0.9))
  @velocity = @velocity.mix(heading * dart + sea.current(@at), seconds * 1.8)
  @at += @velocity * seconds

  // Food has a moment to scatter, even if it's dropped right on a tentacle.
  if toward.length() < sticking_distance and @age > 0.4 { @hook = nearest }
}

fn Prey.nearest_hook(self, tentacles: [Tentacle], cut_off: [Int]) -> Hook {
  var nearest = Hook { tentacle: 0, along: 0 }, least: F32 = 1e30
  for number, tentacle in tentacles {
    if @source == :wild and cut_off.has(number) { continue }
    for link, point in tentacle.points {
      distance = (point - @at).length_squared()
      if distance < least {
        (nearest, least) = (Hook { tentacle: number, along: F32(link) }, distance)
      }
    }
  }

  nearest
}

// It comes toward the lips, but leaves a link for each prey that's ahead of it.
pub fn Hook.reeled_in(self, prey_ahead: Int, seconds: F32) -> Hook {
  stop = min(F32(prey_ahead), @along)
  Hook { ..self, along: max(@along - links_reeled_per_second * seconds, stop) }
}

pub fn Prey.dragged_by(self, hook: Hook, tentacles: [Tentacle], seconds: F32) -> Prey {
  Prey { ..self, at: @at.mix(tentacles[hook.tentacle].point_at(hook.along), seconds * 14), hook }
}

// It has a glowing body, a tail and two feelers that row.
pub fn Prey.mark(self, edit marks: Marks) {
  presence = smoothstep(-0.1, 0.3, @age) * smoothstep(0, 3, life_seconds - @age)
  color = color_of(@flavor) * presence
  heading = @velocity.normalize_or_zero()
  row = 1.5 + sin(@age * 10 + @phase) * 0.5
  head = @at + heading * 0.3
  marks.spark(@at, 0.42, color * 4)
  marks.thread(@at, @at - heading * 1.3, 0.1, color * 0.8)
  marks.thread(head, head + heading.rotate(direction(row)) * 1.1, 0.05, color * 0.7)
  marks.thread(head, head + heading.rotate(direction(-row)) * 1.1, 0.05, color * 0.7)
}
