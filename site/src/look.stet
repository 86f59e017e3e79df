// How a chamber and its body look. The gut changes once a beat, and a Look eases after it.
import shading { Rgb, mix, rgb, smoothstep }
import ./body { starving }
import ./canal { Chamber }
import ./gut { Flavor }

pub table color_of(flavor: Flavor) -> Rgb {
  :copepod => rgb(1, 0.42, 0.02)
  :krill   => rgb(1, 0.06, 0.34)
  :firefly => rgb(0.08, 1, 0.26)
}

// Each number is from 0 to 1, and three of them jump to 1 and die away: `stall` when the chamber's
// own wave stalls, `jolt` when two waves meet at it, and `flash` at a meal. A body's `tint` turns
// to the color of its last meal.
pub data Look {
  tension: F32 = 0,
  signal: F32 = 0,
  hungrier_side: Size? = none,
  stall: F32 = 0,
  jolt: F32 = 0,
  vigor: F32 = 1,
  flash: F32 = 0,
  ripeness: F32 = 0,
  swelling: F32 = 0,
  gape: F32 = 0,
  is_tempted: Bool = false,
  last_meal: Flavor = :copepod,
  tint: Rgb = color_of(:copepod),
}

pub fn Look.follow(edit self, chamber: Chamber, seconds: F32) {
  // A muscle snaps shut, and is slow to relax.
  @tension += (if chamber.is_shut() { (1 - @tension) * 11 } else { @tension * -4 }) * seconds
  @signal = mix(@signal, F32(chamber.signal) / starving, seconds * 1.5)
  @vigor = mix(@vigor, smoothstep(starving, 250, F32(chamber.body?.hunger else 0)), seconds * 3)
  @tint = @tint.mix(color_of(@last_meal), seconds * 4)
  @swelling = mix(@swelling, @ripeness, seconds * 2)
  @gape = mix(@gape, if replace(edit @is_tempted, false) { 1 } else { 0 }, seconds * 6)
  @stall = max(@stall - seconds * 0.9, 0)
  @jolt = max(@jolt - seconds * 1.3, 0)
  @flash = max(@flash - seconds * 0.8, 0)
}

pub fn Look.flinch(edit self) { @tension = 1 }

pub fn Look.eat(edit self, flavor: Flavor) { (@flash, @last_meal) = (1, flavor) }
