// The fingers on the glass. One that lands on the stem pinches it, and any other sprinkles food.
import shading { Vec2, mix, rgb, smoothstep }
import ./colony { Colony, Pinch }
import ./gut { Flavor }
import ./look { color_of }
import ./marks { Marks }
import ./plankton { Plankton }

const food_per_tap = 6
const food_per_second = 7

type Gesture = pinch(chamber: Size) | sprinkle(flavor: Flavor)

// `owed` is the food that's due to fall from the finger, which may be a fraction.
data Finger { at: Vec2, doing: Gesture, age: F32 = 0, owed: F32 = 0 }

// `down` is keyed by the browser's id for each pointer.
pub type Fingers { down: Map<Int, Finger> = Map() }

pub fn Fingers.new() -> Fingers { Fingers {} }

pub fn Fingers.pinch(edit self, id: Int, at: Vec2, chamber: Size) {
  @down[id] = Finger { at, doing: :pinch(chamber) }
}

// The first food falls at once, since a quick tap may be over before the next step.
pub fn Fingers.sprinkle(edit self, id: Int, at: Vec2, flavor: Flavor, edit plankton: Plankton) {
  @down[id] = Finger { at, doing: :sprinkle(flavor) }
  for _ in 0..food_per_tap { plankton.release(at, flavor) }
}

pub fn Fingers.move(edit self, id: Int, at: Vec2) {
  if edit @down.get(id) is some(finger) { finger.at = at }
}

pub fn Fingers.lift(edit self, id: Int) { _ = @down.swap_remove(id) }

pub fn Fingers.is_down(self, id: Int) -> Bool { @down.has(id) }

pub fn Fingers.pinches(self) -> List<Pinch> {
  @down.values().filter_map(finger => {
    :pinch(chamber) = finger.doing else return none
    Pinch { chamber, at: finger.at }
  })
}

pub fn Fingers.step(edit self, edit plankton: Plankton, seconds: F32) {
  for _, edit finger in @down {
    finger.age += seconds
    :sprinkle(flavor) = finger.doing else continue
    finger.owed += food_per_second * seconds
    if finger.owed >= 1 {
      finger.owed -= 1
      plankton.release(finger.at, flavor)
    }
  }
}

// A ring closes on a pinch, and is wide enough to be seen around a fingertip.
pub fn Fingers.mark(self, edit marks: Marks, colony: Colony) {
  for _, finger in @down {
    settled = smoothstep(0, 0.2, finger.age)
    match finger.doing {
      :pinch(chamber) => marks.ring(colony.joints[chamber].at, mix(7, 4, settled), rgb(1.2, 1.6, 2))
      :sprinkle(flavor) => marks.ring(finger.at, mix(1, 3, settled), color_of(flavor) * 0.7)
    }
  }
}
