// The terms that the claims in waves.stet are written in. The page runs none of this.
part of waves

// This is for claims, which can't call a method that edits.
fn one_beat_later(take gut: Gut) -> Gut {
  gut.pass_time()
  gut
}

spec fn eaten_at(meals: [Morsel], at: Size) -> Int { meals.count(meal => meal.chamber == at) }

spec fn meals_due(gut: Gut, at: Size) -> Int {
  require at < gut.chambers.size

  if gut.chambers[at].body is some(body) and body.hunger >= 300 and gut.load(at) > 0 {
    1
  } else {
    0
  }
}

// Each morsel is where it was, or has gone by just one of these squeezes.
spec fn went_by(squeezes: [Squeeze], before: [Morsel], after: [Morsel]) -> Bool {
  after.size == before.size and every index, was in before {
    after[index] == Morsel { ..was, chamber: after[index].chamber }
      and (after[index] == was
        or squeezes.has(Squeeze { from: was.chamber, to: after[index].chamber }))
  }
}

// It's toward the first of the neighbors with the strongest signal, which is stronger than its own.
spec fn is_toward_hunger(chambers: [Chamber], wave: Squeeze) -> Bool {
  Squeeze { from, to } = wave
  from < chambers.size
    and to < chambers.size
    and are_neighbors(chambers, from, to)
    and chambers[to].signal > chambers[from].signal
    and every other in 0..chambers.size {
      if are_neighbors(chambers, from, other) {
        chambers[other].signal < chambers[to].signal
          or (chambers[other].signal == chambers[to].signal and to <= other)
      }
    }
}

// Whether a chamber will be neither pinched nor clenched when the next beat begins.
spec fn will_be_relaxed(chamber: Chamber) -> Bool {
  not chamber.is_pinched and chamber.clenched_for <= 1
}

// No wave begins in a chamber that's empty, isn't a mouth, and wasn't just squeezed into.
spec fn is_idle(gut: Gut, at: Size, last: Beat) -> Bool {
  require at < gut.chambers.size

  gut.load(at) == 0
    and gut.chambers[at].body?.role != :mouth
    and every wave in last.squeezes { wave.to != at }
}

spec fn is_aimed(gut: Gut, wave: Squeeze) -> Bool {
  is_toward_hunger(gut.chambers, wave)
    and not gut.chambers[wave.from].is_shut()
    and gut.is_open(wave.to)
}

// They're in order, so no chamber has two.
spec fn are_aimed(gut: Gut, waves: [Squeeze]) -> Bool {
  every index, wave in waves {
    is_aimed(gut, wave) and every earlier in 0..index { waves[earlier].from < wave.from }
  }
}

// No chamber both gives and takes.
spec fn can_begin_together(gut: Gut, attempts: [Squeeze]) -> Bool {
  are_aimed(gut, attempts) and every attempt in attempts {
    every other in attempts { other.from != attempt.to }
  }
}

spec fn is_alone(wave: Squeeze, attempts: [Squeeze]) -> Bool {
  every other in attempts { other.to != wave.to or other == wave }
}

// It meets another wave head-on, and none of those that meet there has stalled already.
spec fn must_stall(wave: Squeeze, attempts: [Squeeze], stalled: [Size]) -> Bool {
  not is_alone(wave, attempts)
    and every from in stalled { not attempts.has(Squeeze { ..wave, from }) }
}

// It meets no other wave, or else it stalled before any that it meets.
spec fn may_go(wave: Squeeze, attempts: [Squeeze], stalled: [Size]) -> Bool {
  is_alone(wave, attempts) or any turn in 0..stalled.size {
    stalled[turn] == wave.from
      and every earlier in 0..turn { not attempts.has(Squeeze { ..wave, from: stalled[earlier] }) }
  }
}
