// The halo that water puts around a light, and the last step from light to the screen's colors.
import graphics { Fragment, Frame, Texture }
import math { tau }
import shading { Rgb, Vec2, black, direction, exp, fract, rgb, sqrt, transparent, vec2 }

const halvings = 5

// Water soaks up red light, so a halo gets bluer as it spreads.
const carried = rgb(0.52, 0.74, 0.98)

// Blurs the lights at ever smaller sizes and adds those up, which gives a tight halo inside a wide
// one. The sizes follow the tank's, so the halo looks the same on any screen.
pub fn around(edit frame: Frame, lights: Texture, tank: Vec2) -> Texture {
  var levels: List<Texture> = [], halo = lights, size = tank * 3
  for _ in 0..=halvings {
    (width, height) = (size.x.to_int_clamped(1, 2048), size.y.to_int_clamped(1, 2048))
    larger = halo
    halo = frame.render_to_texture(width, height, transparent, (edit pass) => {
      pass.fill(pixel => blur(larger, pixel.uv, vec2(0.7, 0.7) / size))
    })

    levels.push(halo)
    size /= 2
  }

  for level in reverse levels[..halvings] {
    smaller = halo
    reach = vec2(1 / F32(smaller.width), 1 / F32(smaller.height))
    halo = frame.render_to_texture(level.width, level.height, transparent, (edit pass) => {
      pass.fill(
        pixel => blur(smaller, pixel.uv, reach) * carried + level.sample(pixel.uv).rgb() * 0.2
      )
    })
  }

  halo
}

fn blur(picture: Texture, uv: Vec2, reach: Vec2) -> Rgb {
  var sum = picture.sample(uv).rgb() * 2
  for k in 0..6 {
    sum += picture.sample(uv + direction(F32(k) * tau / 6) * reach).rgb()
  }

  sum / 8
}

// Bright light fades gently to white. A little grain keeps the dark water from showing bands.
pub fn expose(light: Rgb, pixel: Fragment) -> Rgb {
  spill = (light.r + light.g + light.b) * 0.01
  grain = fract(52.98292 * fract(pixel.x * 0.06711056 + pixel.y * 0.00583715)) - 0.5
  color = (light.max(black) + spill).map(amount => max(1 - exp(-amount * 1.5), 1e-6).pow(1.25))
  color + color.max(black).map(sqrt) * (grain * 0.012)
}
