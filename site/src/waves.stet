// When each chamber squeezes. The gut keeps a beat, and a squeeze sets off the next chamber one
// beat later, so it travels as a wave. Waves start at the mouths, and wherever food lies still.
import ./canal { Chamber, are_neighbors }
import ./gut { Gut, Morsel, capacity }

part wave_terms

const beats_between_gulps = 17
const squeeze_beats = 2
const stall_beats = 4

pub data Squeeze { from: Size, to: Size }

// What happened in one beat. An attempt that neither squeezed nor stalled gave way to another.
// `squeezes` also has those that pokes have made since.
pub data Beat {
  attempts: List<Squeeze> = [],
  squeezes: List<Squeeze> = [],
  stalls: List<Squeeze> = [],
  meals: List<Morsel> = [],
}

type Outcome = squeeze | stall | give_way

// `stalled` has the chambers whose food is waiting its turn after a stall, the earliest first.
pub type Waves {
  pub readonly last: Beat = Beat {},
  pub readonly stalled: List<Size> = [],
  count: Size = 0,
}

pub fn Waves.new() -> Waves { Waves {} }

// No morsel has jumped a chamber, or slipped into a pinch or out of one.
pub spec fn has_moved_fairly(before: Gut, after: Gut) -> Bool {
  every was in before.morsels {
    every morsel in after.morsels {
      if morsel.id == was.id and morsel.chamber != was.chamber {
        was.chamber < after.chambers.size
          and are_neighbors(after.chambers, was.chamber, morsel.chamber)
          and not after.chambers[was.chamber].is_pinched
          and not after.chambers[morsel.chamber].is_pinched
      }
    }
  }
}

// Each morsel is still in the gut, or else the body in its chamber has had a meal, and nothing that
// was counted has been forgotten. A Gut's own claims can't say this, since it could be replaced.
pub spec fn has_lost_nothing(before: Gut, after: Gut) -> Bool {
  after.swallowed >= before.swallowed
    and after.digested.size >= before.digested.size
    and every at, was in before.digested { after.digested[at] >= was }
    and every was in before.morsels {
      after.digested[was.chamber] > before.digested[was.chamber]
        or any morsel in after.morsels { morsel.id == was.id }
    }
}

pub fn Waves.beat(edit self, edit gut: Gut) {
  claim gut.swallowed == old gut.swallowed and gut.chambers.size == old gut.chambers.size
  claim every at, was in old gut.chambers {
    gut.chambers[at].parent == was.parent and gut.chambers[at].is_pinched == was.is_pinched
  }

  // The waves go by a signal that was spread afresh as the beat began.
  claim every at, fresh in one_beat_later(old gut).chambers {
    gut.chambers[at].signal == fresh.signal
  }

  // A morsel leaves the gut only as a meal, which is counted for the body in its chamber.
  claim every was in old gut.morsels {
    @last.meals.has(was) or any morsel in gut.morsels { morsel.id == was.id }
  }

  claim every at, was in old gut.digested { gut.digested[at] == was + eaten_at(@last.meals, at) }
  claim has_lost_nothing(old gut, gut)

  // A body that has room for a meal, and food in its chamber, eats one morsel.
  claim every at in 0..gut.chambers.size {
    eaten_at(@last.meals, at) == meals_due(one_beat_later(old gut), at)
  }

  // A morsel stays where it was, or goes by just one of the beat's squeezes.
  claim every morsel in gut.morsels {
    any was in old gut.morsels {
      was.id == morsel.id
        and was.flavor == morsel.flavor
        and (was.chamber == morsel.chamber
          or @last.squeezes.has(Squeeze { from: was.chamber, to: morsel.chamber }))
    }
  }

  claim has_moved_fairly(old gut, gut)

  // A chamber tries to squeeze only if it's relaxed, and only into an open one on its hungrier
  // side.
  claim every wave in @last.attempts {
    is_toward_hunger(gut.chambers, wave)
      and will_be_relaxed((old gut.chambers)[wave.from])
      and will_be_relaxed((old gut.chambers)[wave.to])
      and (old gut).load(wave.to) - eaten_at(@last.meals, wave.to) < capacity
  }

  // Food that isn't being eaten doesn't lie still while its hungrier side is open and idle.
  claim every wave: Squeeze {
    if is_toward_hunger(gut.chambers, wave)
        and will_be_relaxed((old gut.chambers)[wave.from])
        and will_be_relaxed((old gut.chambers)[wave.to])
        and (old gut).load(wave.from) > 0
        and eaten_at(@last.meals, wave.from) == 0
        and is_idle(old gut, wave.to, old @last) {
      @last.attempts.has(wave)
    }
  }

  // Waves that meet head-on stall and then take turns, and any other goes ahead.
  claim every wave in @last.squeezes + @last.stalls { @last.attempts.has(wave) }
  claim every wave in @last.attempts {
    @last.stalls.has(wave) == must_stall(wave, @last.attempts, old @stalled)
      and @last.squeezes.has(wave) == may_go(wave, @last.attempts, old @stalled)
  }

  // A chamber that stalls joins the back of the queue, until it has squeezed or has no food left.
  claim @stalled == (old @stalled + @last.stalls.map(wave => wave.from)).filter(
    at => gut.load(at) > 0 and not @last.squeezes.any(wave => wave.from == at)
  )

  // Two waves never both get into one chamber, and nothing gets through a stall.
  claim every wave in @last.squeezes {
    every other in @last.squeezes { other.to != wave.to or other == wave }
      and every stall in @last.stalls { stall.to != wave.to and stall.from != wave.from }
  }

  // A squeeze passes on as many morsels as fit.
  claim every wave in @last.squeezes { gut.load(wave.from) == 0 or gut.load(wave.to) == capacity }

  gut.pass_time()
  meals = digest_all(edit gut)
  beat = Beat { ..carry_out(edit gut, @attempts(gut, meals), @stalled), meals }

  // A wave that stalls with nothing in it dies out.
  @stalled.extend(beat.stalls.map(stall => stall.from))
  @stalled.retain(at => gut.load(at) > 0 and not beat.squeezes.any(squeeze => squeeze.from == at))
  @last = beat
  @count += 1
}

// Squeezes a chamber between beats, if the gut lets it, and returns the chamber that it squeezed
// into. It counts as a squeeze of the last beat, so the next carries it on as a wave.
pub fn Waves.poke(edit self, edit gut: Gut, from: Size) -> Size? {
  require from < gut.chambers.size

  // It squeezes just when it isn't shut and its hungrier side is open, whether it has food or not.
  claim every to: Size { (result == to) == is_aimed(old gut, Squeeze { from, to }) }
  claim if result is none { identical(gut, old gut) and identical(self, old self) }

  // It passes on as many morsels as fit, and moves no others.
  claim gut.swallowed == old gut.swallowed and gut.digested == old gut.digested
  claim if result is some(to) {
    went_by([Squeeze { from, to }], old gut.morsels, gut.morsels)
      and (gut.load(from) == 0 or gut.load(to) == capacity)
  }

  // It leaves the chamber as a beat's squeeze would.
  claim gut.chambers.size == old gut.chambers.size
  claim if result is some(to) {
    @last.squeezes == old @last.squeezes + [Squeeze { from, to }]
      and @stalled == (old @stalled).filter(at => at != from)
      and every at, was in old gut.chambers {
        gut.chambers[at] == if at == from { Chamber { ..was, clenched_for: 2 } } else { was }
      }
  }

  to = try gut.aim(from)
  gut.squeeze(from)
  gut.clench(from, squeeze_beats)
  @last.squeezes.push(Squeeze { from, to })
  @stalled.retain(at => at != from)
  to
}

fn digest_all(edit gut: Gut) -> List<Morsel> {
  claim gut.swallowed == old gut.swallowed and gut.chambers.size == old gut.chambers.size
  claim every at, was in old gut.chambers {
    gut.chambers[at] == Chamber { ..was, body: gut.chambers[at].body }
  }

  claim every at, was in old gut.chambers { gut.chambers[at].body?.role == was.body?.role }
  claim is_permutation(gut.morsels + result, old gut.morsels)
  claim every at, was in old gut.digested { gut.digested[at] == was + eaten_at(result, at) }
  claim every at in 0..gut.chambers.size {
    gut.load(at) == (old gut).load(at) - eaten_at(result, at)
  }

  claim every at in 0..gut.chambers.size { eaten_at(result, at) == meals_due(old gut, at) }

  var meals = List<Morsel>()
  for at in 0..gut.chambers.size {
    invariant every other in 0..gut.chambers.size {
      gut.load(other) == (old gut).load(other) - eaten_at(meals, other)
    }

    invariant every later in at..gut.chambers.size {
      eaten_at(meals, later) == 0 and gut.chambers[later] == (old gut.chambers)[later]
    }

    invariant every earlier in 0..at { eaten_at(meals, earlier) == meals_due(old gut, earlier) }

    if gut.digest(at) is some(morsel) { meals.push(morsel) }
  }

  meals
}

// The squeezes that begin on this beat. A chamber that's about to squeeze isn't open to another,
// so no morsel moves twice in a beat.
fn Waves.attempts(self, gut: Gut, meals: [Morsel]) -> List<Squeeze> {
  claim can_begin_together(gut, result)
  claim every wave: Squeeze {
    if is_aimed(gut, wave)
        and gut.load(wave.from) > 0
        and eaten_at(meals, wave.from) == 0
        and is_idle(gut, wave.to, @last) {
      result.has(wave)
    }
  }

  var aims = List<Squeeze>()
  for from in 0..gut.chambers.size {
    invariant are_aimed(gut, aims)
      and every aim in aims { aim.from < from and @is_due(gut, aim.from) }
    invariant every wave: Squeeze {
      if wave.from < from
          and is_aimed(gut, wave)
          and gut.load(wave.from) > 0
          and eaten_at(meals, wave.from) == 0 {
        aims.has(wave)
      }
    }

    is_eating = meals.any(meal => meal.chamber == from)
    if not is_eating and @is_due(gut, from) and gut.aim(from) is some(to) {
      aims.push(Squeeze { from, to })
    }
  }

  aims.filter(aim => not aims.any(other => other.from == aim.to))
}

fn Waves.is_due(self, gut: Gut, at: Size) -> Bool {
  gulps = gut.chambers[at].body?.role == :mouth and (@count + at) % beats_between_gulps == 0
  gulps or gut.load(at) > 0 or @last.squeezes.any(squeeze => squeeze.to == at)
}

fn carry_out(edit gut: Gut, attempts: [Squeeze], stalled: [Size]) -> Beat {
  proved require can_begin_together(gut, attempts)
  claim gut.swallowed == old gut.swallowed and gut.chambers.size == old gut.chambers.size
  claim every at, was in old gut.chambers {
    gut.chambers[at] == Chamber { ..was, clenched_for: gut.chambers[at].clenched_for }
  }

  claim every wave in result.squeezes + result.stalls { attempts.has(wave) }
  claim result.attempts == attempts
  claim every wave in attempts {
    result.stalls.has(wave) == must_stall(wave, attempts, stalled)
      and result.squeezes.has(wave) == may_go(wave, attempts, stalled)
  }

  claim went_by(result.squeezes, old gut.morsels, gut.morsels)
  claim every wave in result.squeezes { gut.load(wave.from) == 0 or gut.load(wave.to) == capacity }

  var beat = Beat { attempts }
  for done, attempt in attempts {
    invariant every wave: Squeeze {
      beat.stalls.has(wave) == (attempts[..done].has(wave) and must_stall(wave, attempts, stalled))
    }

    invariant every wave: Squeeze {
      beat.squeezes.has(wave) == (attempts[..done].has(wave) and may_go(wave, attempts, stalled))
    }

    invariant every wave in beat.squeezes {
      gut.load(wave.from) == 0 or gut.load(wave.to) == capacity
    }

    invariant every wave in attempts[done..] {
      not gut.chambers[wave.from].is_shut() and not gut.chambers[wave.to].is_shut()
    }

    invariant every wave in beat.squeezes { attempts.has(wave) }

    // No chamber both gives and takes, so a morsel that has moved stays put.
    invariant went_by(beat.squeezes, old gut.morsels, gut.morsels)

    match outcome_of(attempt, attempts, stalled) {
      :squeeze => {
        // Earlier squeezes left the signal alone, so the chamber can't aim anywhere else now.
        prove is_toward_hunger(gut.chambers, attempt)
        prove if gut.aim(attempt.from) is some(to) { to == attempt.to }
        gut.squeeze(attempt.from)
        gut.clench(attempt.from, squeeze_beats)
        beat.squeezes.push(attempt)
      }
      :stall => {
        gut.clench(attempt.from, stall_beats)
        beat.stalls.push(attempt)
      }
      :give_way => continue
    }
  }

  beat
}

// Waves that squeeze toward one chamber from different sides meet head-on, and all of them stall.
// They then go in the order that they stalled, or a busy side could hold the other up forever.
fn outcome_of(attempt: Squeeze, attempts: [Squeeze], stalled: [Size]) -> Outcome {
  proved require attempts.has(attempt)
  proved require every index, wave in attempts {
    every earlier in 0..index { attempts[earlier].from < wave.from }
  }

  claim (result == :stall) == must_stall(attempt, attempts, stalled)
  claim (result == :squeeze) == may_go(attempt, attempts, stalled)

  meeting = attempts.filter(other => other.to == attempt.to)
  if meeting.size == 1 { return :squeeze }
  first = stalled.first_where(from => meeting.any(other => other.from == from)) else return :stall
  if first == attempt.from { :squeeze } else { :give_way }
}
