// Signs that make the gut's rules visible: which way each chamber would push, where waves have
// stalled, and who has just been fed.
import math { tau }
import shading { Vec2, direction, rgb }
import ./colony { Colony }
import ./marks { Marks }

pub fn mark(edit marks: Marks, colony: Colony) {
  for at in colony.stem_chambers() { mark_hungrier_side(edit marks, colony, at) }
  for at, look in colony.looks {
    place = colony.joints[at].at
    if look.jolt > 0 { mark_stall(edit marks, place, look.jolt) }
    if look.flash > 0 {
      marks.ring(place, 5 - look.flash * look.flash * 4, look.tint * look.flash.powi(3))
    }
  }
}

// A small arrowhead, which is hidden while the chamber is shut.
fn mark_hungrier_side(edit marks: Marks, colony: Colony, at: Size) {
  (look, place) = (colony.looks[at], colony.joints[at].at)
  side = look.hungrier_side else return
  toward = (colony.joints[side].at - place).normalize_or_zero()
  color = rgb(0.75, 0.7, 1) * (look.signal * (1 - look.tension) * 1.3)
  for wing in [toward.perpendicular(), -toward.perpendicular()] {
    marks.thread(place + toward * 0.35, place - toward * 0.2 + wing * 0.45, 0.09, color)
  }
}

// A burst of red rays, which fly apart as they fade.
fn mark_stall(edit marks: Marks, at: Vec2, jolt: F32) {
  radius = 3 - jolt * jolt * 1.6
  for k in 0..10 {
    ray = direction(F32(k) * tau / 10)
    marks.thread(at + ray * radius, at + ray * (radius + jolt), 0.1, rgb(3, 0.25, 0.12) * jolt)
  }
}
