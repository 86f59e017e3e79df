// The branching canal, and the hunger signal that spreads along it. A canal is a list of chambers,
// in which each comes after the one that it branches from.
import ./body { Body, Hunger, meal }

// The signal loses this much in each chamber, so the nearer of two equal calls sounds stronger.
const fade = 10

// A chamber at the end of a branch has a `body`. `clenched_for` counts the beats until its muscle
// relaxes.
pub data Chamber {
  parent: Size?,
  body: Body? = none,
  is_pinched: Bool = false,
  clenched_for: Size = 0,
  signal: Hunger = 0,
}

pub fn Chamber.is_shut(self) -> Bool {
  claim result != (not @is_pinched and @clenched_for == 0)

  @is_pinched or @clenched_for > 0
}

// A pinch muffles the signal and doesn't silence it, so food queues up behind the finger.
fn Chamber.muffled(self, call: Hunger) -> Hunger {
  if @is_pinched { call / 2 } else { call }
}

fn Chamber.hear(edit self, next_door: Hunger) {
  @signal = max(@signal, @muffled(max(next_door - fade, 0)))
}

pub fn are_neighbors(chambers: [Chamber], a: Size, b: Size) -> Bool {
  require a < chambers.size and b < chambers.size

  // Both the rules and their claims call this, so a slip here would otherwise change them together.
  claim result == (chambers[a].parent == some(b) or chambers[b].parent == some(a))

  chambers[a].parent == b or chambers[b].parent == a
}

// Only the first chamber has no parent, and every other comes after its own.
pub spec fn is_tree(chambers: [Chamber]) -> Bool {
  every at, chamber in chambers {
    if chamber.parent is some(parent) { parent < at } else { at == 0 }
  }
}

// A body that has room for a meal calls as loudly as it's hungry, or half that if it's pinched.
spec fn call_from(chamber: Chamber) -> Int {
  call = if chamber.body is some(body) and body.hunger >= meal { body.hunger } else { 0 }
  if chamber.is_pinched { call / 2 } else { call }
}

// What's left of a neighbor's signal once it's in this chamber.
spec fn echo_in(chamber: Chamber, neighbor: Chamber) -> Int {
  if chamber.is_pinched { (neighbor.signal - 10) / 2 } else { neighbor.signal - 10 }
}

// Each signal is at least its own body's call, and is only stronger if a neighbor's echo is.
spec fn have_sources(chambers: [Chamber]) -> Bool {
  every at, chamber in chambers {
    chamber.signal >= call_from(chamber)
      and if chamber.signal > call_from(chamber) {
        any other in 0..chambers.size {
          are_neighbors(chambers, at, other) and chamber.signal <= echo_in(chamber, chambers[other])
        }
      }
  }
}

spec fn hears(chamber: Chamber, neighbor: Chamber) -> Bool {
  chamber.signal >= echo_in(chamber, neighbor)
}

// Each chamber's signal is the strongest of its body's call and its neighbors' echoes.
pub spec fn signals_hunger(chambers: [Chamber]) -> Bool {
  have_sources(chambers) and every at in 0..chambers.size {
    every other in 0..chambers.size {
      if are_neighbors(chambers, at, other) { hears(chambers[at], chambers[other]) }
    }
  }
}

// Sets each chamber's signal to the strongest call that reaches it. Any path goes toward the first
// chamber and then away from it, so one sweep in each direction is enough.
pub fn spread_hunger(edit chambers: [Chamber]) {
  proved require is_tree(chambers)
  claim signals_hunger(chambers)
  claim every at, was in old chambers {
    chambers[at] == Chamber { ..was, signal: chambers[at].signal }
  }

  // No food can get into a pinch, so one never outcalls a body that's more than half starved.
  claim every chamber in chambers {
    if chamber.is_pinched { chamber.signal <= 500 }
  }

  for edit chamber in chambers {
    chamber.signal = chamber.muffled(chamber.body?.call() else 0)
  }

  for at in reverse 0..chambers.size {
    invariant is_tree(chambers) and have_sources(chambers)

    // A chamber has heard all its children before its parent listens to it.
    invariant every child in at..chambers.size {
      if chambers[child].parent is some(parent) { hears(chambers[parent], chambers[child]) }
    }

    if chambers[at].parent is some(parent) { chambers[parent].hear(chambers[at].signal) }
  }

  for at in 0..chambers.size {
    // An echo is weaker than its source, so a parent has nothing new to hear on the way back.
    invariant every child in 0..chambers.size {
      if chambers[child].parent is some(parent) {
        hears(chambers[parent], chambers[child])
          and (child >= at or hears(chambers[child], chambers[parent]))
      }
    }

    if chambers[at].parent is some(parent) { chambers[at].hear(chambers[parent].signal) }
  }
}

// The neighbor with the strongest signal, if that's stronger than the chamber's own. The earlier
// of two equal neighbors wins.
pub fn hungrier_side(chambers: [Chamber], at: Size) -> Size? {
  require at < chambers.size
  claim if result is some(side) {
    side < chambers.size
      and are_neighbors(chambers, at, side)
      and chambers[side].signal > chambers[at].signal
  }

  claim every other in 0..chambers.size {
    if are_neighbors(chambers, at, other) {
      chambers[other].signal <= chambers[result else at].signal
    }
  }

  claim if result is some(side) {
    every other in 0..side {
      if are_neighbors(chambers, at, other) { chambers[other].signal < chambers[side].signal }
    }
  }

  var best = at
  for other in 0..chambers.size {
    if are_neighbors(chambers, at, other) and chambers[other].signal > chambers[best].signal {
      best = other
    }
  }

  if best == at { none } else { best }
}

// The signal never leads food to a dead end. Where there's no hungrier side, either nothing is
// heard at all, or the chamber's own body has room for a meal.
pub proof fn signal_leads_to_hunger(chambers: [Chamber], at: Size) {
  require at < chambers.size and signals_hunger(chambers)
  claim if chambers[at].signal > 0 and hungrier_side(chambers, at) is none {
    chambers[at].body is some(body) and body.hunger >= meal
  }
}
