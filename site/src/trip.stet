// One visitor's morsel, from the touch that drops it to the body that eats it. A trip only reads
// the plankton and the gut, and they know nothing of it.
import ./gut { Flavor, Gut, Morsel }
import ./plankton { Plankton }

// A morsel that's been eaten keeps the chamber of the body that digested it.
pub type Stage = swimming | in_gut(Morsel) | eaten(Morsel) | got_away

// The prey that one touch drops at once. Their ids go from `first` up to, but not including, `end`.
pub data Handful { flavor: Flavor, first: Size, end: Size }

pub fn Handful.has(self, prey: Size) -> Bool { @first <= prey < @end }

// `trail` has each chamber that the morsel has been in, once.
pub type Trip {
  pub readonly food: Handful,
  pub readonly stage: Stage = :swimming,
  pub readonly squeezes: Size = 0,
  pub readonly trail: List<Size> = [],
  pub readonly steps_since_end: Size = 0,
}

pub fn Trip.new(food: Handful) -> Trip { Trip { food } }

pub fn Trip.has_ended(self) -> Bool { @stage is :eaten(_) | :got_away }

pub fn Trip.marks_prey(self, prey: Size) -> Bool { @stage == :swimming and @food.has(prey) }

// Catches up with one step of the world, in which a morsel may be both swallowed and squeezed.
pub fn Trip.follow(edit self, plankton: Plankton, gut: Gut) {
  if @has_ended() { @steps_since_end += 1 }
  if @stage == :swimming { @follow_prey(plankton) }
  if @stage is :in_gut(was) { @follow_morsel(was, gut) }
}

fn Trip.follow_prey(edit self, plankton: Plankton) {
  if plankton.swallows.first_where(swallow => @food.has(swallow.prey)) is some(first) {
    @enter(first.morsel)
  } else if not plankton.prey.any(prey => @food.has(prey.id)) {
    @stage = :got_away
  }
}

// A morsel leaves the gut only as a meal for the body in its chamber.
fn Trip.follow_morsel(edit self, was: Morsel, gut: Gut) {
  match gut.morsels.first_where(morsel => morsel.id == was.id) {
    some(morsel) => if morsel.chamber != was.chamber {
      @squeezes += 1
      @enter(morsel)
    }
    none => @stage = :eaten(was)
  }
}

fn Trip.enter(edit self, morsel: Morsel) {
  @stage = :in_gut(morsel)
  if not @trail.has(morsel.chamber) { @trail.push(morsel.chamber) }
}
