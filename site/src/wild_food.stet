// The food that no visitor drops: shoals that pass by, and copepods that the lures bring.
part of plankton

const shoal_size = 24

// A signal goes from 0 to 1, and a body begins to call at 0.3, when it has room for a meal. A mouth
// that hears less than that lures nothing.
const least_luring_signal = 0.3

// So a mouth that hears the loudest call wants about eight pieces of food near it. That's a tuned
// figure, at which a colony that's left alone neither starves nor has its fill.
const food_per_signal = 11

// A lured copepod appears on a circle around a link about halfway down the tentacle.
const lured_beside_link = 12
const lured_from_distance = 15

// How far food may be from a mouth and still be near it, in the water and in the gut. Chambers are
// numbered along the stem, with each branch after the chamber that it leaves.
const near_distance = 15
const near_chambers = 8

// A shoal swims in from just beyond the left or the right of the window.
pub fn Plankton.send_shoal(edit self, sea: Sea) {
  flavor: Flavor = if @chance() < 0.5 { :krill } else { :firefly }
  side: F32 = if @chance() < 0.5 { -1 } else { 1 }
  for _ in 0..shoal_size {
    at = vec2(side * (sea.size.x * 0.5 + 2 + @chance() * 30), (@chance() - 0.5) * sea.size.y)
    @release(at, flavor, :wild)
  }
}

// The tentacles that a pinch parts from the mouth that was last fed. Wild food shuns them, or the
// bells beyond the pinch would never fade.
fn Plankton.cut_off(self, colony: Colony) -> List<Int> {
  mouths = colony.tentacles.map(tentacle => tentacle.mouth)
  List
    .filled_by(mouths.size, number => number)
    .filter(number => colony.gut.is_pinched_between(mouths[number], mouths[@last_fed]))
}

// The lures bring wild copepods, so the colony gets by when there are no visitors. They stay away
// from a mouth that has enough food near it, which is more if it hears a stronger call.
fn Plankton.answer_lures(edit self, colony: Colony, cut_off: [Int], seconds: F32) {
  // The other mouths make up for those that are cut off, since one may be left with ten bells.
  burden = F32(colony.tentacles.size) / F32(colony.tentacles.size - cut_off.size)
  for number, tentacle in colony.tentacles {
    if cut_off.has(number) { continue }
    enough = (colony.looks[tentacle.mouth].signal - least_luring_signal) * food_per_signal * burden
    if @chance() < seconds and F32(@food_near(tentacle, colony)) < enough {
      at = tentacle.point_at(lured_beside_link) + direction(@chance() * tau) * lured_from_distance
      @release(at, :copepod, :wild)
    }
  }
}

// Food that's farther off doesn't count, since a glut at the tail of a full-grown colony can't
// reach the big bells before they starve.
fn Plankton.food_near(self, tentacle: Tentacle, colony: Colony) -> Int {
  bait = tentacle.bait()
  @prey.count(prey => (prey.at - bait).length() < near_distance)
    + colony.gut.morsels.count(morsel => (morsel.chamber - tentacle.mouth).abs() < near_chambers)
}

fn Plankton.chance(edit self) -> F32 { F32(@rng.float()) }
