// When each chamber squeezes. The gut keeps a beat, and a squeeze sets off the next chamber one
// beat later, so it travels as a wave. Waves start at the mouths, and wherever food lies still.
import ./gut { Gut, Morsel }

const beats_between_gulps = 17
const squeeze_beats = 2
const stall_beats = 4

pub data Squeeze { from: Size, to: Size }

// What happened in one beat.
pub data Beat { squeezes: List<Squeeze> = [], stalls: List<Squeeze> = [], meals: List<Morsel> = [] }

type Outcome = squeeze | stall | give_way

// `stalled` has the chambers whose food is waiting its turn after a stall, the earliest first.
pub type Waves { pub readonly last: Beat = Beat {}, stalled: List<Size> = [], count: Size = 0 }

pub fn Waves.new() -> Waves { Waves {} }

pub fn Waves.beat(edit self, edit gut: Gut) {
  gut.pass_time()
  var beat = Beat { meals: digest_all(edit gut) }
  attempts = @attempts(gut, beat.meals)
  for attempt in attempts {
    match outcome_of(attempt, attempts, @stalled) {
      :squeeze => {
        gut.squeeze(attempt.from)
        gut.clench(attempt.from, squeeze_beats)
        beat.squeezes.push(attempt)
      }
      :stall => {
        gut.clench(attempt.from, stall_beats)
        beat.stalls.push(attempt)
      }
      :give_way => continue
    }
  }

  // A wave that stalls with nothing in it dies out.
  @stalled.extend(beat.stalls.map(stall => stall.from))
  @stalled.retain(at => gut.load(at) > 0 and not beat.squeezes.any(squeeze => squeeze.from == at))
  @last = beat
  @count += 1
}

fn digest_all(edit gut: Gut) -> List<Morsel> {
  var meals = List<Morsel>()
  for at in 0..gut.chambers.size {
    if gut.digest(at) is some(morsel) { meals.push(morsel) }
  }

  meals
}

// The squeezes that begin on this beat. A chamber that's about to squeeze isn't open to another,
// so no morsel moves twice in a beat.
fn Waves.attempts(self, gut: Gut, meals: [Morsel]) -> List<Squeeze> {
  var aims = List<Squeeze>()
  for from in 0..gut.chambers.size {
    is_eating = meals.any(meal => meal.chamber == from)
    if not is_eating and @is_due(gut, from) and gut.aim(from) is some(to) {
      aims.push(Squeeze { from, to })
    }
  }

  aims.filter(aim => not aims.any(other => other.from == aim.to))
}

fn Waves.is_due(self, gut: Gut, at: Size) -> Bool {
  gulps = gut.chambers[at].body?.role == :mouth and (@count + at) % beats_between_gulps == 0
  gulps or gut.load(at) > 0 or @last.squeezes.any(squeeze => squeeze.to == at)
}

// Waves that squeeze toward one chamber from different sides meet head-on, and all of them stall.
// They then go in the order that they stalled, or a busy side could hold the other up forever.
fn outcome_of(attempt: Squeeze, attempts: [Squeeze], stalled: [Size]) -> Outcome {
  meeting = attempts.filter(other => other.to == attempt.to)
  if meeting.size == 1 { return :squeeze }
  first = stalled.first_where(from => meeting.any(other => other.from == from)) else return :stall
  if first == attempt.from { :squeeze } else { :give_way }
}
