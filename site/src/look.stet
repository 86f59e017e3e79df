// How a chamber and its body look. The gut changes once a beat, and a Look eases after it.
import shading { mix }
import ./body { starving }
import ./canal { Chamber }

// Each number is from 0 to 1. `stall` jumps to 1 when a wave stalls, and dies away.
pub data Look { tension: F32 = 0, signal: F32 = 0, stall: F32 = 0 }

pub fn Look.follow(edit self, chamber: Chamber, seconds: F32) {
  // A muscle snaps shut, and is slow to relax.
  @tension = if chamber.is_shut() {
    mix(@tension, 1, seconds * 11)
  } else {
    mix(@tension, 0, seconds * 4)
  }

  @signal = mix(@signal, F32(chamber.signal) / starving, seconds * 1.5)
  @stall = max(@stall - seconds * 0.9, 0)
}
