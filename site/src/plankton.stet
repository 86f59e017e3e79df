// All the food that's in the water, from when it's released until a mouth swallows it.
import math { tau }
import random { Rng }
import shading { Vec2, direction, vec2 }
import ./anatomy { first_groups }
import ./colony { Colony }
import ./crowding { has_spared, make_room, most_prey }
import ./gut { Flavor, Gut, Morsel }
import ./handful { Handful, Source, handful_size }
import ./prey { Prey }
import ./sea { Sea }
import ./tentacle { Tentacle }

part wild_food

// A mouth gapes for prey that's within this many links of its lips.
const tempting_links = 6

// The prey with this id went down a mouth, and became this morsel.
pub data Swallow { prey: Size, morsel: Morsel }

// `last_fed` is the tentacle whose mouth last swallowed a visitor's food. It starts as the young
// colony's hindmost. `swallows` has those of the last step, in order.
pub type Plankton {
  pub readonly prey: List<Prey> = [],
  pub readonly released: Size = 0,
  pub readonly swallows: List<Swallow> = [],
  last_fed: Size = first_groups - 1,
  rng: Rng = random.new(1),
}
  claim every method { @released >= old @released }

pub fn Plankton.new() -> Plankton { Plankton {} }

pub fn Plankton.release(edit self, at: Vec2, flavor: Flavor, source: Source) {
  claim has_spared(old @prey, @prey)
  claim @prey.last() is some(new) and new.id == old @released and new.source == source

  if @prey.size == most_prey { make_room(edit @prey) }
  @prey.push(Prey(@released, at, flavor, source, edit @rng))
  @released += 1
}

pub fn Plankton.drop_handful(edit self, at: Vec2, flavor: Flavor) -> Handful {
  claim result == Handful { flavor, first: old @released, end: @released }

  food = Handful { flavor, first: @released, end: @released + handful_size }
  for _ in 0..handful_size { @release(at, flavor, :touch(food)) }
  food
}

// `swallows` has just the morsels that the gut has gained.
pub spec fn Plankton.has_noted_swallows(self, before: Gut, after: Gut) -> Bool {
  after.swallowed == before.swallowed + @swallows.size
    and after.digested == before.digested
    and after.morsels == before.morsels + @swallows.map(swallow => swallow.morsel)
    and every index, swallow in @swallows { swallow.morsel.id == before.swallowed + index }
}

pub fn Plankton.step(edit self, edit colony: Colony, sea: Sea, seconds: F32) {
  claim @has_noted_swallows(old colony.gut, colony.gut)

  cut_off = @cut_off(colony)
  @answer_lures(colony, cut_off, seconds)
  for edit prey in @prey { prey.step(colony.tentacles, cut_off, sea, seconds) }
  @reel_in(edit colony, seconds)
  @prey.retain(prey => not prey.is_gone())
}

// The prey on each tentacle queue up a link apart, and the first is offered to the mouth.
fn Plankton.reel_in(edit self, edit colony: Colony, seconds: F32) {
  claim @has_noted_swallows(old colony.gut, colony.gut)

  @swallows.clear()
  var queued = List.filled(colony.tentacles.size, 0)
  var uneaten = @prey.filter(prey => prey.hook is none)
  var hooked = @prey.filter(prey => prey.hook is not none)
  hooked.sort_by(prey => prey.hook?.along else 0)
  for prey in hooked {
    was = prey.hook else panic("it has stuck")
    hook = was.reeled_in(queued[was.tentacle], seconds)
    queued[hook.tentacle] += 1

    mouth = colony.tentacles[hook.tentacle].mouth
    if hook.along < tempting_links { colony.tempt(mouth) }
    if hook.along == 0 and colony.swallow(mouth, prey.flavor) {
      morsel = colony.gut.morsels.last() else panic("it has just been swallowed")
      @swallows.push(Swallow { prey: prey.id, morsel })
      if prey.source != :wild { @last_fed = hook.tentacle }
      continue
    }

    uneaten.push(prey.dragged_by(hook, colony.tentacles, seconds))
  }

  @prey = uneaten
}
