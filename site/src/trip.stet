// One visitor's morsel, from the touch that drops it to the body that eats it. A trip only reads
// the plankton and the gut, and they know nothing of it.
import ./gut { Flavor, Gut, Morsel }
import ./handful { Handful }
import ./plankton { Plankton }

// A morsel that's been eaten keeps the chamber of the body that digested it.
pub type Stage = swimming | in_gut(Morsel) | eaten(Morsel) | got_away

// `trail` has each chamber that the morsel has been in, once.
pub type Trip {
  pub readonly food: Handful,
  pub readonly stage: Stage = :swimming,
  pub readonly squeezes: Size = 0,
  pub readonly trail: List<Size> = [],
  pub readonly steps_since_end: Size = 0,
}
  claim if @stage is :swimming | :got_away { @squeezes == 0 }
  claim if @stage is :swimming | :in_gut(_) { @steps_since_end == 0 }

pub fn Trip.new(food: Handful) -> Trip { Trip { food } }

pub spec fn Trip.morsel(self) -> Morsel? {
  match @stage {
    :in_gut(morsel) | :eaten(morsel) => morsel
    :swimming | :got_away => none
  }
}

// How a trip goes on in a step, given the plankton and the gut that the step left.
pub spec fn Trip.goes_on_from(self, was: Trip, plankton: Plankton, gut: Gut) -> Bool {
  Handful { first, end, .. } = was.food
  start: Morsel? = match was.stage {
    :swimming => plankton.swallows.first_where(swallow => first <= swallow.prey < end)?.morsel
    :in_gut(morsel) => morsel
    :eaten(_) | :got_away => none
  }

  keeps_time = @steps_since_end == was.steps_since_end + Int(was.stage is :eaten(_) | :got_away)
  @food == was.food and keeps_time and match start {
    some(before) => match gut.morsels.first_where(morsel => morsel.id == before.id) {
      some(now) =>
        @stage == :in_gut(now) and @squeezes == was.squeezes + Int(now.chamber != before.chamber)
      none => @stage == :eaten(before) and @squeezes == was.squeezes
    }
    none => {
      is_lost = was.stage == :swimming and not plankton.prey.any(prey => first <= prey.id < end)
      @stage == (if is_lost { :got_away } else { was.stage }) and @squeezes == was.squeezes
    }
  }
}

// A trip never swaps its morsel, or takes one that came from other prey.
pub spec fn Trip.has_own_morsel(self, was: Trip, plankton: Plankton) -> Bool {
  @food == was.food
    and if @morsel()?.id != was.morsel()?.id {
      was.morsel() is none and any swallow in plankton.swallows {
        @morsel()?.id == swallow.morsel.id and @food.first <= swallow.prey < @food.end
      }
    }
}

pub fn Trip.has_ended(self) -> Bool { @stage is :eaten(_) | :got_away }

pub fn Trip.marks_prey(self, prey: Size) -> Bool { @stage == :swimming and @food.has(prey) }

// Catches up with one step of the world, in which a morsel may be both swallowed and squeezed.
pub fn Trip.follow(edit self, plankton: Plankton, gut: Gut) {
  claim @goes_on_from(old self, plankton, gut)
  claim @has_own_morsel(old self, plankton)

  if @has_ended() { @steps_since_end += 1 }
  @follow_prey(plankton)
  @follow_morsel(gut)
}

fn Trip.follow_prey(edit self, plankton: Plankton) {
  if @stage != :swimming { return }
  if plankton.swallows.first_where(swallow => @food.has(swallow.prey)) is some(first) {
    @enter(first.morsel)
  } else if not plankton.prey.any(prey => @food.has(prey.id)) {
    @stage = :got_away
  }
}

// A morsel leaves the gut only as a meal for the body in its chamber.
fn Trip.follow_morsel(edit self, gut: Gut) {
  :in_gut(was) = @stage else return
  match gut.morsels.first_where(morsel => morsel.id == was.id) {
    some(morsel) => {
      if morsel.chamber != was.chamber { @squeezes += 1 }
      @enter(morsel)
    }
    none => @stage = :eaten(was)
  }
}

fn Trip.enter(edit self, morsel: Morsel) {
  proved require not @has_ended()

  @stage = :in_gut(morsel)
  if not @trail.has(morsel.chamber) { @trail.push(morsel.chamber) }
}
