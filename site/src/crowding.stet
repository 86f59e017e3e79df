// Who gives way to new food when the water is full.
import shading { floor }
import ./handful { Source, handful_size }
import ./prey { Prey }

pub const most_prey = 200
const patch_width = 12

// This is just what a tap drops, so that held fingers never push out any of a tap's food.
const small_share = handful_size

spec fn share_of(water: [Prey], source: Source) -> Int {
  water.count(prey => prey.source == source)
}

// A touch with six or fewer in the water never loses one while another touch has more than six.
spec fn must_spare(water: [Prey], source: Source) -> Bool {
  source != :wild
    and share_of(water, source) <= 6
    and any other in water { other.source != :wild and share_of(water, other.source) > 6 }
}

pub spec fn has_spared(before: [Prey], after: [Prey]) -> Bool {
  every was in before {
    if must_spare(before, was.source) {
      any prey in after { prey.id == was.id }
    }
  }
}

// Takes one prey out, from those that aren't spared.
//
// The others stay sorted, and that order matters afterwards, because it breaks ties. Prey that fell
// together are the same age, so it decides which of them goes next time, and which of two on the
// same link is swallowed first. Finding the loser without sorting would change where food goes.
pub fn make_room(edit water: List<Prey>) {
  claim has_spared(old water, water)

  spared = spared_touches(water)
  var counts = Map<(Int, Int), Int>()
  for prey in water { counts.get_or_insert(patch_of(prey), 0) += 1 }

  // The later a prey comes, the sooner it gives way. One that has been seen goes before one that
  // has only just fallen. Then the thickest patch goes first, and within it the youngest, since the
  // older ones are nearer to being eaten.
  water.sort_by(prey => (prey.age > 0, counts[patch_of(prey)], -prey.age))
  at = water.find_last_where(prey => not spared.has(prey.source))
    else panic("a touch is spared only if another isn't")
  _ = water.remove(at)
}

// The touches that have little in the water, so long as another has more.
fn spared_touches(water: [Prey]) -> List<Source> {
  claim every prey in water { result.has(prey.source) == must_spare(water, prey.source) }

  var shares = Map<Source, Int>()
  for at, prey in water {
    invariant every source: Source {
      (shares.get(source) else 0) == water[..at].count(done => done.source == source)
    }

    // So a large share belongs to some prey that's in the water.
    invariant every source, _ in shares { water.any(other => other.source == source) }

    shares.get_or_insert(prey.source, 0) += 1
  }

  if shares.all((source, share) => source == :wild or share <= small_share) { return [] }
  shares.keys().filter(source => source != :wild and shares[source] <= small_share)
}

fn patch_of(prey: Prey) -> (Int, Int) {
  corner = (prey.at / patch_width).map(floor)
  (corner.x.to_int_clamped(-999, 999), corner.y.to_int_clamped(-999, 999))
}
