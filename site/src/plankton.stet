// Food that hasn't been swallowed yet. It swims toward the nearest tentacle, sticks to it, and is
// reeled in to the mouth.
import math { tau }
import random { Rng }
import shading { Vec2, direction, sin, smoothstep, vec2 }
import ./colony { Colony }
import ./gut { Flavor }
import ./look { color_of }
import ./marks { Marks }
import ./sea { Sea }
import ./tentacle { Tentacle }

const most_prey = 200
const shoal_size = 24
const life_seconds = 40
const sticking_distance = 2
const links_reeled_per_second = 8

// `along` counts a tentacle's links from the lips.
data Hook { tentacle: Size, along: F32 }

pub type Prey {
  pub readonly at: Vec2,
  pub readonly flavor: Flavor,
  velocity: Vec2,
  phase: F32,
  age: F32 = 0,
  hook: Hook? = none,
}

pub type Plankton { pub readonly prey: List<Prey> = [], rng: Rng = random.new(1) }

pub fn Plankton.new() -> Plankton { Plankton {} }

// If the water is crowded, the oldest prey makes way.
pub fn Plankton.release(edit self, at: Vec2, flavor: Flavor) {
  if @prey.size == most_prey {
    @prey.sort_by(prey => prey.age)
    _ = @prey.pop()
  }

  velocity = direction(@chance() * tau) * (3 + @chance() * 7)
  phase = @chance() * tau
  @prey.push(Prey { at, flavor, velocity, phase })
}

// A shoal swims in from just beyond the left or the right of the window.
pub fn Plankton.send_shoal(edit self, sea: Sea) {
  flavor: Flavor = if @chance() < 0.5 { :krill } else { :firefly }
  side: F32 = if @chance() < 0.5 { -1 } else { 1 }
  for _ in 0..shoal_size {
    at = vec2(side * (sea.size.x * 0.5 + 2 + @chance() * 30), (@chance() - 0.5) * sea.size.y)
    @release(at, flavor)
  }
}

fn Plankton.chance(edit self) -> F32 { F32(@rng.float()) }

pub fn Plankton.step(edit self, edit colony: Colony, sea: Sea, seconds: F32) {
  @answer_lures(colony, seconds)
  for edit prey in @prey {
    prey.age += seconds
    if prey.hook is none { prey.swim(colony.tentacles, sea, seconds) }
  }

  @reel_in(edit colony, seconds)
  @prey.retain(prey => prey.age < life_seconds)
}

// The lures bring wild copepods, so the colony gets by when there are no visitors. They stay away
// while enough food is on its way, which for a hungrier mouth is more.
fn Plankton.answer_lures(edit self, colony: Colony, seconds: F32) {
  food_per_mouth = F32(@prey.size + colony.gut.morsels.size) / F32(colony.tentacles.size)
  for tentacle in colony.tentacles {
    enough = 0.5 + colony.looks[tentacle.mouth].signal * 7
    if food_per_mouth < enough and @chance() < seconds {
      @release(tentacle.point_at(12) + direction(@chance() * tau) * 15, :copepod)
    }
  }
}

fn Prey.swim(edit self, tentacles: [Tentacle], sea: Sea, seconds: F32) {
  nearest = nearest_hook(tentacles, @at)
  toward = tentacles[nearest.tentacle].point_at(nearest.along) - @at
  dart = 4 + smoothstep(0.3, 1, sin(@age * 5 + @phase)) * 9
  heading = toward.normalize_or_zero().rotate(direction(sin(@age * 1.3 + @phase * 3) * 0.9))
  @velocity = @velocity.mix(heading * dart + sea.current(@at), seconds * 1.8)
  @at += @velocity * seconds

  // Food has a moment to scatter, even if it's dropped right on a tentacle.
  if toward.length() < sticking_distance and @age > 0.4 { @hook = nearest }
}

fn nearest_hook(tentacles: [Tentacle], at: Vec2) -> Hook {
  var nearest = Hook { tentacle: 0, along: 0 }, least: F32 = 1e30
  for number, tentacle in tentacles {
    for link, point in tentacle.points {
      distance = (point - at).length_squared()
      if distance < least {
        (nearest, least) = (Hook { tentacle: number, along: F32(link) }, distance)
      }
    }
  }

  nearest
}

// The prey on each tentacle queue up a link apart, and the first is offered to the mouth.
fn Plankton.reel_in(edit self, edit colony: Colony, seconds: F32) {
  var queued = List.filled(colony.tentacles.size, 0)
  var uneaten = @prey.filter(prey => prey.hook is none)
  for prey in @prey.sorted_by(prey => prey.hook?.along else 0) {
    hook = prey.hook else continue
    stop = min(F32(queued[hook.tentacle]), hook.along)
    along = max(hook.along - links_reeled_per_second * seconds, stop)
    queued[hook.tentacle] += 1

    mouth = colony.tentacles[hook.tentacle].mouth
    if along < 6 { colony.tempt(mouth) }
    if along == 0 and colony.swallow(mouth, prey.flavor) { continue }
    at = prey.at.mix(colony.tentacles[hook.tentacle].point_at(along), seconds * 14)
    uneaten.push(Prey { ..prey, at, hook: Hook { ..hook, along } })
  }

  @prey = uneaten
}

// Each has a glowing body, a tail and two feelers that row.
pub fn Plankton.mark(self, edit marks: Marks) {
  for prey in @prey {
    presence = smoothstep(-0.1, 0.3, prey.age) * smoothstep(0, 3, life_seconds - prey.age)
    color = color_of(prey.flavor) * presence
    heading = prey.velocity.normalize_or_zero()
    row = 1.5 + sin(prey.age * 10 + prey.phase) * 0.5
    head = prey.at + heading * 0.3
    marks.spark(prey.at, 0.42, color * 4)
    marks.thread(prey.at, prey.at - heading * 1.3, 0.1, color * 0.8)
    marks.thread(head, head + heading.rotate(direction(row)) * 1.1, 0.05, color * 0.7)
    marks.thread(head, head + heading.rotate(direction(-row)) * 1.1, 0.05, color * 0.7)
  }
}
