// The shapes of the bodies. Each shader works in its body's own units, where the chamber is at
// (0, 0) and the far end is near (1, 0). They're all clear as glass, so they only add light.
import graphics { Fragment }
import shading {
  Quad, Rgb, Vec2, abs, black, cos, direction, mix, noise, rgb, saturate, sin, smoothstep, sqrt,
  vec2,
}
import ./body { Role }
import ./look { Look }
import ./sea { Sea }
import ./shapes { hump, inside, line }

const glass = rgb(0.1, 0.5, 1)
const flesh = rgb(1, 0.16, 0.04)

// `motion` goes from 0 to 1 as a bell contracts or a mouth gapes. `curl` bends a shield's tip.
pub data Figure {
  role: Role,
  at: Vec2,
  heading: Vec2,
  size: F32,
  look: Look,
  motion: F32 = 0,
  curl: F32 = 0,
}

// How far a bell has contracted. It spends most of each cycle relaxed.
pub fn stroke(angle: F32) -> F32 { smoothstep(-0.4, 1, sin(angle + sin(angle) * 0.5)) }

pub fn Figure.quad(self) -> Quad {
  along = @heading * @size
  Quad { center: @at + along * 0.25, across: along * 1.05, down: along.perpendicular() * 0.65 }
}

pub fn Figure.light_at(self, pixel: Fragment, sea: Sea) -> Rgb {
  offset = (pixel.position_2d() - @at) / @size
  at = vec2(offset.dot(@heading), offset.dot(@heading.perpendicular()))
  fine = sea.pixel / @size
  light = match @role {
    :float => @float_at(at, fine)
    :bell => @bell_at(at, fine)
    :mouth => @mouth_at(at, fine, sea.time)
    :shield => @shield_at(at, fine, sea.time)
    :bud => @bud_at(at, fine)
  }

  light * (0.035 + @look.vigor * @look.vigor + @look.flash * @look.flash * 1.5)
}

// A dome of jelly around a muscular sac, with canals that run down to a ring of lamps.
fn Figure.bell_at(self, at: Vec2, fine: F32) -> Rgb {
  width = 0.44 * (1 - @motion * 0.3 * smoothstep(-0.1, 1, at.x))
  dome = vec2((at.x - 0.5) / 0.68, at.y / width)
  sac = vec2((at.x - 0.66) / 0.52, at.y / (width * 0.74))
  opening = vec2((at.x - 0.98) / 0.075, at.y / (width * 0.7))
  before_opening = inside(at.x - 0.98, 0.03)

  jelly = bubble(dome.length(), fine / width) * (0.5 + noise(at * 9) * 0.3) * before_opening
  sheen = hump(dome.length() - 0.84, 0.05) * hump((dome - vec2(-0.5, -0.7)).length(), 0.35)
  muscle = (
    bubble(sac.length(), fine / width) * 0.4 + hump((sac + vec2(0.4, 0)).length(), 0.34) * 1.7
  ) * (0.9 + 0.1 * sin(at.x * 90))
  girth = sqrt(max(1 - sac.x * sac.x, 0))
  canals = line(abs(sac.y) - girth * 0.42, 0.025, fine / width) * inside(-sac.x - 1, 0.03)
  lamps = line(opening.length() - 1, 0.13, fine * 8)
    * (0.3 + 2.2 * saturate(cos(opening.y.atan2(opening.x) * 10)).powi(4))
  glass * (jelly + sheen) + @look.tint * ((muscle + canals * 0.8) * before_opening + lamps)
}

// A bubble of gas with a silver lining and a red cap.
fn Figure.float_at(self, at: Vec2, fine: F32) -> Rgb {
  skin = vec2((at.x - 0.45) / 0.68, at.y / (0.36 - at.x * 0.08)).length()
  gas = vec2((at.x - 0.55) / 0.36, at.y / 0.2).length()
  glint = hump((at - vec2(0.68, -0.07)).length(), 0.05)
  cap = inside(skin - 1, fine * 3) * smoothstep(0.75, 1.1, at.x)
  glass * bubble(skin, fine * 3)
    + rgb(0.7, 0.9, 1) * (bubble(gas, fine * 5) * 1.3 + glint * 3)
    + flesh * (cap * 3)
    + @look.tint * (hump(gas, 0.7) * 0.4)
}

// A ribbed trumpet, whose frilled lips flare as it gapes.
fn Figure.mouth_at(self, at: Vec2, fine: F32, time: F32) -> Rgb {
  flare = mix(0.17, 0.42, @motion) + sin(time * 2 + @at.x * 0.2) * 0.025
  width = 0.07 + hump(at.x + 0.02, 0.4) * 0.27 + smoothstep(0.3, 0.85, at.x) * flare
  across = abs(at.y) / width
  extent = smoothstep(-0.78, -0.5, at.x) * inside(at.x - 0.75, 0.04)
  ribs = inside(across - 1, 0.1) * saturate(cos(across * 11)) * 0.16
  lips = vec2(
    (at.x - 0.75 + sin(at.y * 36 + time * 3) * 0.012) / (0.05 + flare * 0.16),
    at.y / (flare + 0.07),
  )
  flesh * ((bubble(across, fine / width) + ribs) * extent)
    + rgb(1.8, 0.45, 0.2) * line(lips.length() - 1, 0.18, fine * 8)
}

// A leaf of stiff jelly, with a canal for its midrib and a shimmer of color across it.
fn Figure.shield_at(self, at: Vec2, fine: F32, time: F32) -> Rgb {
  along = saturate(at.x)
  aside = abs(at.y - @curl * along * along)
  width = sqrt(along) * (1 - along * along) * 0.33 + 0.002
  extent = smoothstep(0.02, 0.3, at.x) * inside(at.x - 0.99, 0.02)
  shimmer =
    (rgb(0, 2.1, 4.2) + (along * 4 + aside * 9 + time * 0.5 + @at.x * 0.1)).map(cos) * 0.14 + 0.14
  veins = inside(aside - width, fine) * saturate(cos((along - aside * 1.6) * 42)).powi(6) * 0.07
  midrib = line(aside, 0.009, fine) * inside(at.x - 0.8, 0.02)
    + hump(vec2(at.x - 0.8, aside).length(), 0.025) * 4
  (
    (glass * 0.7 + shimmer) * (bubble(aside / width, fine / width) * 0.5 + veins)
      + @look.tint * (midrib * 0.8)
  ) * extent
}

// A bunch of eggs, packed like the seeds of a sunflower.
fn Figure.bud_at(self, at: Vec2, fine: F32) -> Rgb {
  var light = black
  for k in 0..9 {
    center = vec2(0.35, 0) + direction(F32(k) * 2.4) * vec2(0.19, 0.14) * sqrt(F32(k) + 0.5)
    radius = (at - center).length() / (0.21 - F32(k) * 0.008)
    light += rgb(0.6, 0.2, 1) * (bubble(radius, fine * 6) * 0.55) + @look.tint * hump(radius, 0.35)
  }

  light
}

// The light from a clear ball, by the distance from its center in radii. Its rim is brightest.
fn bubble(radius: F32, fine: F32) -> F32 {
  within = min(radius, 1)
  inside(radius - 1, fine) * (0.04 + within.powi(4) * 0.22 + within.powi(24) * 0.8)
}
