// The deep water behind the colony: the last of the daylight, marine snow, and far-off relatives.
import gpu
import graphics { RenderPass, Texture }
import math { tau }
import shading {
  Camera2d, Quad, Rgb, Vec2, direction, exp, fract, mix, noise, random, rgb, sin, smoothstep, sqrt,
  vec2,
}
import ./shapes { hump }

// The tank has the same area in any window but a very long one, where it's larger, so that the
// colony always has room to turn.
const area = 13500
const shortest_side = 74

// A screen may be left on for weeks, and an F32 can't count that long. So the time starts over
// after this many seconds, which doesn't show in a sine whose rate is in whole hundredths.
const period = 100 * tau

// (0, 0) is the middle of the tank, and `pixel` is the width of one pixel in its units.
pub data Sea { size: Vec2, time: F32, pixel: F32 }

pub fn Sea.new(width: Int, height: Int, seconds: F64) -> Sea {
  pixels = vec2(F32(max(width, 1)), F32(max(height, 1)))
  pixel = max(sqrt(area / (pixels.x * pixels.y)), shortest_side / min(pixels.x, pixels.y))
  Sea { size: pixels * pixel, time: F32(seconds - (seconds / period).floor() * period), pixel }
}

pub fn Sea.camera(self) -> Camera2d { Camera2d { top_left: @size * -0.5, size: @size } }

// `uv` runs from (0, 0) to (1, 1) across the window.
pub fn Sea.from_window(self, uv: Vec2) -> Vec2 { (uv - 0.5) * @size }
pub fn Sea.to_window(self, at: Vec2) -> Vec2 { at / @size + 0.5 }

pub fn Sea.current(self, at: Vec2) -> Vec2 {
  vec2(sin(at.y * 0.19 + at.x * 0.04 - @time * 0.45) * 1.7, sin(at.x * 0.11 + @time * 0.31) * 0.7)
}

pub fn Sea.draw_water(self, edit pass: RenderPass) {
  pass.camera = @camera()
  pass.fill(pixel => @water_at(pixel.position_2d(), pixel.uv.y))
  pass.draw_quads(
    gpu.Buffer.of(@far_colonies()),
    :add,
    speck => Quad.square(speck.at, speck.radius * 2.5),
    (pixel, speck) => rgb(0.1, 0.45, 0.9)
      .with_alpha(speck.light * hump((pixel.position_2d() - speck.at).length(), speck.radius)),
  )
}

fn Sea.water_at(self, at: Vec2, depth: F32) -> Rgb {
  drift = direction(@time * 0.01) * 6
  haze = noise(at * 0.022 + drift) * 0.65 + noise(at * 0.06 - drift) * 0.35
  slant = (at.x + 40) / (at.y + @size.y * 0.5 + 70)
  shafts = noise(vec2(slant * 7, 0) + drift) * noise(vec2(slant * 17, 9) - drift * 2)
  daylight = exp(-depth * 3.4) * (0.55 + shafts * 1.1)
  rgb(0.0025, 0.004, 0.015)
    + rgb(0.001, 0.026, 0.056) * daylight
    + rgb(0.002, 0.005, 0.018) * haze * haze
}

data Speck { at: Vec2, radius: F32, light: F32 }

// Three strings of dim beads, which cross the tank far behind the colony.
fn Sea.far_colonies(self) -> List<Speck> {
  List.filled_by(3 * 44, k => {
    (colony, bead) = (F32(k / 44), F32(k % 44))
    across = (fract(@time / period * (2 + colony) + colony * 0.29 + 0.3) - 0.5) * (@size.x + 150)
      - bead * 1.4
    height = (colony - 0.9) * @size.y * 0.3 + sin(across * 0.07 + colony * 2) * 7
    Speck {
      at: vec2(if colony == 1 { -across } else { across }, height),
      radius: if bead < 7 { 1.1 } else { 0.45 + random(k) * 0.35 },
      light: 0.012 + 0.05 * smoothstep(0.8, 1, sin(bead * 0.2 - @time * 0.6 + colony * 2)),
    }
  })
}

// Each flake is just a number, from which the time gives its place.
pub fn snow() -> gpu.Buffer<u32> { gpu.Buffer.filled_by(1400, k => u32.wrap(k)) }

// Flakes are nearly invisible until they drift into the colony's glow.
pub fn Sea.draw_snow(self, edit pass: RenderPass, flakes: gpu.Buffer<u32>, glow: Texture) {
  pass.camera = @camera()
  pass.draw_quads(
    flakes,
    :add,
    flake => Quad.square(@flake(flake).at, @flake(flake).radius),
    (pixel, flake) => {
      light = rgb(0.03, 0.07, 0.12) + glow.sample(@to_window(pixel.position_2d())).rgb() * 5
      light.with_alpha(@flake(flake).light * smoothstep(0.5, 0.25, (pixel.uv - 0.5).length()))
    },
  )
}

// A near flake is large, faint and quick. Each falls a whole number of times in a period.
fn Sea.flake(self, number: u32) -> Speck {
  seed = Int(number) * 3
  nearness = random(seed)
  fall = fract(random(seed + 1) + @time / period * (3 + nearness * 9).floor())
  sway = sin(@time * 0.2 + F32(number)) * 1.5
  blur = nearness.powi(24)
  Speck {
    at: @from_window(vec2(random(seed + 2), fall)) * 1.06 + vec2(sway, 0),
    radius: max(0.08 + nearness * 0.12 + blur * 0.9, @pixel),
    light: mix(0.15 + nearness * 0.6, 0.04, sqrt(blur)),
  }
}
