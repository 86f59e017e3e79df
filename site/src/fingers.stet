// The fingers on the glass. One that lands on the stem pinches it, and any other sprinkles food.
import shading { Vec2, mix, rgb, smoothstep }
import ./colony { Colony, Pinch }
import ./handful { Handful }
import ./look { color_of }
import ./marks { Marks }
import ./pace { steps_per_second }
import ./plankton { Plankton }

const food_per_second = 7
const longest_poke_steps = steps_per_second / 3

pub type Gesture = pinch(chamber: Size) | sprinkle(food: Handful)

// `owed` is the food that's due to fall from the finger, which may be a fraction.
data Finger { at: Vec2, doing: Gesture, steps_down: Size = 0, owed: F32 = 0 }

// `down` is keyed by the browser's id for each pointer, and is in the order that they landed.
pub type Fingers { down: Map<Int, Finger> = Map() }
  // A finger keeps its turn, and goes on with what it began, wherever it moves and however long it
  // stays.
  claim every method except [pinch, sprinkle, land, lift] {
    @in_order() == (old self).in_order()
      and every id: Int { @gesture_of(id) == (old self).gesture_of(id) }
  }

pub fn Fingers.new() -> Fingers { Fingers {} }

// This is none for a finger that isn't down.
pub spec fn Fingers.gesture_of(self, id: Int) -> Gesture? { @down.get(id)?.doing }

pub spec fn Fingers.steps_down(self, id: Int) -> Size? { @down.get(id)?.steps_down }

pub spec fn Fingers.hold(self, chamber: Size) -> Bool {
  any id: Int { @gesture_of(id) == :pinch(chamber) }
}

pub spec fn Fingers.in_order(self) -> List<Int> { @down.keys() }

// Whether every other finger is still doing what it was, and they're in the same order.
pub spec fn Fingers.keep_others(self, before: Fingers, id: Int) -> Bool {
  every other: Int {
    other == id or @gesture_of(other) == before.gesture_of(other)
  } and @in_order().filter(other => other != id) == before.in_order().filter(other => other != id)
}

pub fn Fingers.pinch(edit self, id: Int, at: Vec2, chamber: Size) {
  claim @gesture_of(id) == :pinch(chamber) and @keep_others(old self, id)
  claim @in_order().last() == id

  @land(id, Finger { at, doing: :pinch(chamber) })
}

// The finger has just dropped `food`, and drops more of the same for as long as it stays.
pub fn Fingers.sprinkle(edit self, id: Int, at: Vec2, food: Handful) {
  claim @gesture_of(id) == :sprinkle(food)
  claim @keep_others(old self, id) and @in_order().last() == id

  @land(id, Finger { at, doing: :sprinkle(food) })
}

// A browser may never tell of a lift, and then the same id lands again, as the latest finger.
fn Fingers.land(edit self, id: Int, finger: Finger) {
  @lift(id)
  @down[id] = finger
}

pub fn Fingers.move(edit self, id: Int, at: Vec2) {
  if edit @down.get(id) is some(finger) { finger.at = at }
}

pub fn Fingers.scale(edit self, factor: Vec2) {
  for _, edit finger in @down { finger.at *= factor }
}

pub fn Fingers.lift(edit self, id: Int) {
  claim @gesture_of(id) is none and @keep_others(old self, id)

  @down.retain((other, _) => other != id)
}

// The chamber that this finger would poke, if it lifted now.
pub fn Fingers.would_poke(self, id: Int) -> Size? {
  finger = try @down.get(id)
  if finger.doing is :pinch(chamber) and finger.steps_down <= longest_poke_steps {
    chamber
  } else {
    none
  }
}

pub fn Fingers.is_empty(self) -> Bool { @down.is_empty() }

pub fn Fingers.is_down(self, id: Int) -> Bool { @down.has(id) }

pub fn Fingers.pinches(self) -> List<Pinch> {
  claim every at: Size { result.any(pinch => pinch.chamber == at) == @hold(at) }
  claim result.map(pinch => pinch.chamber) == @in_order().filter_map(id => {
    if @gesture_of(id) is some(:pinch(chamber)) { some(chamber) } else { none }
  })

  @down.values().filter_map(finger => {
    :pinch(chamber) = finger.doing else return none
    Pinch { chamber, at: finger.at }
  })
}

pub fn Fingers.step(edit self, edit plankton: Plankton, seconds: F32) {
  claim plankton.released >= old plankton.released

  for _, edit finger in @down {
    finger.steps_down += 1
    :sprinkle(food) = finger.doing else continue
    finger.owed += food_per_second * seconds
    if finger.owed >= 1 {
      finger.owed -= 1
      plankton.release(finger.at, food.flavor, :touch(food))
    }
  }
}

// A ring closes on a pinch, and is wide enough to be seen around a fingertip.
pub fn Fingers.mark(self, edit marks: Marks, colony: Colony) {
  for _, finger in @down {
    settled = smoothstep(0, 12, F32(finger.steps_down))
    match finger.doing {
      :pinch(chamber) => marks.ring(colony.joints[chamber].at, mix(7, 4, settled), rgb(1.2, 1.6, 2))
      :sprinkle(food) => marks.ring(finger.at, mix(1, 3, settled), color_of(food.flavor) * 0.7)
    }
  }
}
