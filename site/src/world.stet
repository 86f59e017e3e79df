// Everything in the tank. It's all kept on the CPU, so the colony outlives a lost GPU.
import shading { Vec2, saturate, vec2 }
import ./anatomy { neck_rank }
import ./card { Card }
import ./colony { Colony }
import ./fingers { Fingers }
import ./gut { Flavor }
import ./handful { Handful }
import ./pace { step_seconds, steps_per_second }
import ./plankton { Plankton }
import ./sea { Sea }
import ./tour { Label }
import ./trips { Trips }
import ./waves { has_lost_nothing, has_moved_fairly }

// The colony lives this long before it's first seen, so that a meal is already on its way.
const head_start_seconds = 10.0

// With nobody at the glass, a shoal comes by this often.
const steps_between_shoals = 40 * steps_per_second

// The keyboard acts as two more fingers, whose ids no browser gives to a pointer.
const feeding_key = -2
const pinching_key = -3

pub type World {
  pub readonly colony: Colony,
  pub readonly plankton: Plankton = Plankton(),
  pub readonly fingers: Fingers = Fingers(),
  pub readonly trips: Trips = Trips(),
  width: Int,
  height: Int,
  seconds: F64 = 0.0,
  idle_steps: Size = 0,
  next_mouth: Size = 0,
  label: Label? = none,
}
  // No touch or key reaches the gut except by way of a step.
  claim every pub method except [step] { identical(@colony.gut, old @colony.gut) }
  // Only a finger that lifts pokes, so P doesn't, and nor does a touch that's taken away.
  claim every pub method except [step, lift] { @colony.pokes == old @colony.pokes }
  // Time, a drag or a new size of window never takes a finger off the glass, puts one on it, or
  // changes their order.
  claim every pub method except [
    press,
    lift,
    cancel,
    lift_all,
    feed_next_mouth,
    toggle_neck_pinch,
  ] {
    @fingers.in_order() == (old @fingers).in_order() and every finger: Int {
      @fingers.gesture_of(finger) == (old @fingers).gesture_of(finger)
    }
  }
  claim @trips.are_within(@plankton.released, @colony.gut.swallowed)
  // A morsel that's being followed is in the gut, just where its trip has it.
  claim every slot in @trips.slots {
    if slot?.stage is some(:in_gut(morsel)) { @colony.gut.morsels.has(morsel) }
  }
  // Only food starts a trip, and nothing that a visitor does disturbs one that's under way, or
  // ended less than three seconds ago.
  claim every pub method except [step, press, feed_next_mouth] { identical(@trips, old @trips) }
  claim every pub method except [step] {
    every at, was in old @trips.slots {
      if was is some(trip)
          and (trip.stage is :swimming | :in_gut(_) or trip.steps_since_end < 3 * 60) {
        @trips.slots[at] == was
      }
    }
  }

// The size is the picture's, in pixels.
pub fn World.new(width: Int, height: Int) -> World {
  var world = World { colony: Colony(Sea(width, height, 0.0)), width, height }
  for number, mouth in world.colony.members(:mouth) {
    below = world.colony.joints[mouth].at + vec2(0, 26)
    for _ in 0..5 { world.plankton.release(below, Flavor.all[number % 3], :wild) }
  }

  while world.seconds < head_start_seconds { world.step() }
  world
}

// Each finger keeps its place in the window.
pub fn World.resize(edit self, width: Int, height: Int) {
  before = @sea().size
  (@width, @height) = (width, height)
  @fingers.scale(@sea().size / before)
}

pub fn World.sea(self) -> Sea { Sea(@width, @height, @seconds) }

// The label stays away while any card is up.
pub fn World.shown_label(self) -> Label? {
  if @trips.slots.any(slot => slot is not none) { none } else { @label }
}

pub fn World.cards(self) -> List<Card> {
  @trips.numbered().map(((number, trip)) => Card(number, trip, @colony))
}

pub fn World.step(edit self) {
  // A chamber is pinched just when some finger holds it.
  claim @colony.gut.chambers.size >= old @colony.gut.chambers.size
  claim every at in 0..old @colony.gut.chambers.size {
    @colony.gut.chambers[at].is_pinched == (old @fingers).hold(at)
  }

  claim has_moved_fairly(old @colony.gut, @colony.gut)
  claim has_lost_nothing(old @colony.gut, @colony.gut)
  claim every at in @colony.pokes { (old @colony.pokes).has(at) }

  claim @trips.go_on_from(old @trips, @plankton, @colony.gut)

  // The body that a card names has just had a meal.
  claim every at, was in old @trips.slots {
    if was?.stage is not some(:eaten(_)) and @trips.slots[at]?.stage is some(:eaten(meal)) {
      @colony.gut.digested[meal.chamber] > (old @colony.gut.digested)[meal.chamber]
    }
  }

  @seconds += step_seconds
  (sea, seconds) = (@sea(), F32(step_seconds))
  @idle_steps = if @fingers.is_empty() { @idle_steps + 1 } else { 0 }
  if @idle_steps == steps_between_shoals {
    @idle_steps = 0
    @plankton.send_shoal(sea)
  }

  @fingers.step(edit @plankton, seconds)
  @plankton.step(edit @colony, sea, seconds)
  spec after_swallows = @colony.gut
  @colony.step(@fingers.pinches(), sea, seconds)
  @trips.follow(@plankton, @colony.gut)

  // A morsel that's just been eaten was in the gut once the mouths had swallowed.
  prove every at, was in old @trips.slots {
    if was?.stage is not some(:eaten(_)) and @trips.slots[at]?.stage is some(:eaten(meal)) {
      after_swallows.morsels.has(meal)
    }
  }

  @label = tour.next_label(@label, @colony, sea, @seconds - head_start_seconds)
}

// `uv` runs from (0, 0) to (1, 1) across the window.
pub fn World.press(edit self, finger: Int, uv: Vec2, flavor: Flavor) {
  claim @fingers.gesture_of(finger) is not none and @fingers.keep_others(old @fingers, finger)
  claim @fingers.in_order().last() == finger

  // A touch on the stem drops no food and starts no trip.
  claim if @fingers.gesture_of(finger) is some(:pinch(_)) {
    identical(@plankton, old @plankton) and identical(@trips, old @trips)
  }

  @idle_steps = 0
  at = @sea().from_window(uv)
  match @colony.chamber_under(at) {
    some(chamber) => @fingers.pinch(finger, at, chamber)
    none => @sprinkle(finger, at, flavor)
  }
}

// The first food falls at once, since a quick tap may be over before the next step.
fn World.sprinkle(edit self, finger: Int, at: Vec2, flavor: Flavor) {
  claim @fingers.gesture_of(finger)
    == :sprinkle(Handful { flavor, first: old @plankton.released, end: @plankton.released })

  food = @plankton.drop_handful(at, flavor)
  @fingers.sprinkle(finger, at, food)
  @trips.start(food)
}

// A mouse can be dragged out of the window, but it can't take the colony with it.
pub fn World.drag(edit self, finger: Int, uv: Vec2) {
  @fingers.move(finger, @sea().from_window(uv.map(saturate)))
}

pub fn World.lift(edit self, finger: Int) {
  claim @fingers.gesture_of(finger) is none and @fingers.keep_others(old @fingers, finger)
  claim identical(@plankton, old @plankton)

  // It pokes just when it landed on the stem, no more than a third of a second ago.
  claim if (old @fingers).gesture_of(finger) is some(:pinch(chamber))
      and (old @fingers).steps_down(finger) is some(steps)
      and steps * 3 <= 60 {
    @colony.pokes == old @colony.pokes + [chamber]
  } else {
    identical(@colony, old @colony)
  }

  if @fingers.would_poke(finger) is some(chamber) { @colony.poke(chamber) }
  @fingers.lift(finger)
}

// The browser has taken this touch away, so it's no poke, however short it was.
pub fn World.cancel(edit self, finger: Int) {
  claim @fingers.gesture_of(finger) is none and @fingers.keep_others(old @fingers, finger)

  @fingers.lift(finger)
}

pub fn World.lift_all(edit self) {
  claim every finger: Int { @fingers.gesture_of(finger) is none }

  @fingers = Fingers()
}

pub fn World.feed_next_mouth(edit self, flavor: Flavor) {
  claim @fingers.gesture_of(feeding_key) is none and @fingers.keep_others(old @fingers, feeding_key)

  @idle_steps = 0
  @next_mouth = (@next_mouth + 1) % @colony.tentacles.size
  @sprinkle(feeding_key, @colony.tentacles[@next_mouth].bait(), flavor)
  @fingers.lift(feeding_key)
}

pub fn World.toggle_neck_pinch(edit self) {
  claim @fingers.is_down(pinching_key) != old @fingers.is_down(pinching_key)
  claim @fingers.keep_others(old @fingers, pinching_key)
  claim if @fingers.is_down(pinching_key) { @fingers.in_order().last() == pinching_key }

  neck = @colony.stem_chambers()[neck_rank]
  if @fingers.is_down(pinching_key) {
    @fingers.lift(pinching_key)
  } else {
    @fingers.pinch(pinching_key, @colony.joints[neck].at, neck)
  }
}
