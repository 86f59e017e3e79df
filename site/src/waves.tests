import ./anatomy { neck_rank, plan, young_gut }
import ./body { Body }
import ./canal { are_neighbors }
import ./gut { hungers, places }

fn run_beats(edit gut: Gut, edit waves: Waves, beats: Int) {
  for _ in 0..beats { waves.beat(edit gut) }
}

// Chambers 0 to 4 are in a row with a mouth at each end, and a hungry bell branches from the
// middle.
fn two_mouths() -> Gut {
  var gut = Gut()
  _ = gut.sprout(none, body: Body { role: :mouth, hunger: 0 })
  for parent in 0..3 { _ = gut.sprout(parent) }
  _ = gut.sprout(3, body: Body { role: :mouth, hunger: 0 })
  _ = gut.sprout(2, body: Body { role: :bell, hunger: 1000 })
  gut
}

test "a wave carries a morsel one chamber a beat, to the body that digests it" {
  var gut = two_mouths(), waves = Waves()
  run_beats(edit gut, edit waves, 5)
  _ = gut.swallow(4, :krill)
  for expected in [3, 2, 5] {
    waves.beat(edit gut)
    expect places(gut) == [expected]
  }

  waves.beat(edit gut)
  expect waves.last.meals == [Morsel { id: 0, flavor: :krill, chamber: 5 }]
}

test "an empty mouth still sends waves toward the hunger" {
  var gut = two_mouths(), waves = Waves()
  for (from, to) in [(0, 1), (1, 2), (2, 5)] {
    waves.beat(edit gut)
    expect waves.last.squeezes == [Squeeze { from, to }]
  }
}

test "waves that meet head-on stall, and then take turns" {
  var gut = two_mouths(), waves = Waves()
  expect gut.swallow(0, :krill) and gut.swallow(4, :krill)
  run_beats(edit gut, edit waves, 2)
  expect waves.last.stalls == [Squeeze { from: 1, to: 2 }, Squeeze { from: 3, to: 2 }]
  run_beats(edit gut, edit waves, 3)
  expect places(gut) == [1, 3]
  waves.beat(edit gut)
  expect places(gut) == [2, 3]
  run_beats(edit gut, edit waves, 6)
  expect gut.digested[5] == 2
}

test "waves neither squeeze nor stall against a full chamber" {
  sides: List<Int> = each([0], [0, 4])
  var gut = two_mouths(), waves = Waves()
  gut.pass_time()
  for _ in 0..3 { _ = gut.swallow(0, :krill) }
  for from in [0, 1] { gut.squeeze(from) }
  for mouth in sides {
    _ = gut.swallow(mouth, :krill)
    gut.squeeze(mouth)
  }

  gut.clench(5, 9)
  waves.beat(edit gut)
  expect gut.load(2) == 3 and gut.load(1) == 1
  expect not (waves.last.squeezes + waves.last.stalls).any(wave => wave.to == 2)
}

test "a busy mouth can't keep another's food stalled forever" {
  (busy, other) = each((0, 4), (4, 0))
  var gut = two_mouths(), waves = Waves(), end = 2
  for _ in 0..20 {
    end = gut.sprout(end)
    _ = gut.sprout(end, body: Body { role: :bell, hunger: 1000 })
  }

  _ = gut.swallow(other, :firefly)
  for _ in 0..30 {
    _ = gut.swallow(busy, :krill)
    waves.beat(edit gut)
  }

  expect not gut.morsels.any(morsel => morsel.flavor == :firefly and morsel.chamber <= 4)
}

// The mouths' first gulps have died away, and the next are some beats off.
fn at_rest() -> (Gut, Waves) {
  var gut = two_mouths(), waves = Waves()
  run_beats(edit gut, edit waves, 6)
  (gut, waves)
}

// Puts food in chamber 1 without a wave.
fn load_second(edit gut: Gut, morsels: Int) {
  for _ in 0..morsels { _ = gut.swallow(0, :krill) }
  gut.squeeze(0)
}

test "a poke passes on all of a chamber's food, or none, and runs on as a wave" {
  morsels = each(0..=3)
  var (gut, waves) = at_rest()
  load_second(edit gut, morsels)
  expect waves.poke(edit gut, 1) == 2
  expect places(gut) == List.filled(morsels, 2) and gut.chambers[1].is_shut()
  waves.beat(edit gut)
  expect waves.last.squeezes == [Squeeze { from: 2, to: 5 }] and gut.chambers[1].is_shut()
  waves.beat(edit gut)
  expect not gut.chambers[1].is_shut()
}

test "a poke leaves behind the newest morsels, which don't fit" {
  var (gut, waves) = at_rest()
  load_second(edit gut, 2)
  gut.squeeze(1)
  load_second(edit gut, 3)
  expect waves.poke(edit gut, 1) == 2
  expect places(gut) == [2, 2, 2, 1, 1]
}

type Obstacle = pinched | clenched | side_pinched | side_clenched | side_full | no_call

test "a poke changes nothing where the gut's rules forbid a squeeze" {
  var (gut, waves) = at_rest()
  load_second(edit gut, 3)
  match each(Obstacle.all) {
    :pinched => gut.pinch([1])
    :clenched => gut.clench(1, 1)
    :side_pinched => gut.pinch([2])
    :side_clenched => gut.clench(2, 1)
    :side_full => {
      gut.squeeze(1)
      load_second(edit gut, 1)
    }
    :no_call => {
      for from in [1, 2] { gut.squeeze(from) }
      load_second(edit gut, 1)
      for _ in 0..3 { _ = gut.digest(5) }
      gut.pass_time()
    }
  }

  before = copy (gut, waves)
  expect gut.load(1) > 0 and waves.poke(edit gut, 1) is none
  expect (gut, waves) == before
}

test "a poke doesn't cut a stall short, but gives a chamber its turn once it has relaxed" {
  var gut = two_mouths(), waves = Waves()
  expect gut.swallow(0, :krill) and gut.swallow(4, :krill)
  run_beats(edit gut, edit waves, 2)
  expect waves.poke(edit gut, 3) is none and waves.stalled == [1, 3]
  run_beats(edit gut, edit waves, 4)
  expect places(gut) == [2, 3] and waves.stalled == [3]
  expect waves.poke(edit gut, 3) == 2
  expect places(gut) == [2, 2] and waves.stalled.is_empty()
}

fn mouths(gut: Gut) -> List<Int> {
  List.filled_by(gut.chambers.size, at => at).filter(at => plan[at].role == :mouth)
}

type Age = young | full_grown

fn gut_at(age: Age) -> Gut {
  var gut = young_gut()
  while age == :full_grown and gut.chambers.size < plan.size { anatomy.grow(edit gut) }
  gut
}

fn feast(edit gut: Gut, edit waves: Waves, beats: Int) {
  for _ in 0..beats {
    for mouth in mouths(gut) { _ = gut.swallow(mouth, :krill) }
    waves.beat(edit gut)
  }
}

test "the bells beyond a pinch starve while their share waits, and recover when it gets through" {
  var gut = gut_at(each(Age.young, Age.full_grown)), waves = Waves()
  neck = plan.find_where(part => part.place == :stem(neck_rank)) else panic("there's no neck")
  gut.pinch([neck])
  feast(edit gut, edit waves, 240)
  expect hungers(gut, :bell)[..10].all(hunger => hunger == 1000)
  expect hungers(gut, :bell)[10..].all(hunger => hunger < 600)
  expect gut.load(neck + 1) == 3

  gut.pinch([])
  feast(edit gut, edit waves, 120)
  expect hungers(gut, :bell).all(hunger => hunger < 600)
}

type GutEvent = feed(u8) | pinch(u8) | let_go | grow

fn undergo(edit gut: Gut, event: GutEvent) {
  match event {
    :feed(pick) => {
      all = mouths(gut)
      for _ in 0..3 { _ = gut.swallow(all[Int(pick) % all.size], :krill) }
    }
    :pinch(pick) => gut.pinch([Int(pick) % gut.chambers.size])
    :let_go => gut.pinch([])
    :grow => anatomy.grow(edit gut)
  }
}

fn expect_fair_moves(before: Gut, after: Gut, beat: Beat) {
  for morsel in after.morsels {
    from = before.morsels.first_where(was => was.id == morsel.id)?.chamber else panic("it's new")
    if from == morsel.chamber { continue }
    expect are_neighbors(after.chambers, from, morsel.chamber)
    expect beat.squeezes.has(Squeeze { from, to: morsel.chamber })
  }

  for squeeze in beat.squeezes {
    expect not after.chambers[squeeze.to].is_shut()
    expect (beat.squeezes + beat.stalls).count(other => other.to == squeeze.to) == 1
  }
}

test "whatever visitors do, morsels move a chamber at a time, and all are digested in the end" (
  events: List<GutEvent>,
) {
  var gut = gut_at(each(Age.young, Age.full_grown)), waves = Waves()
  feast(edit gut, edit waves, 2)
  for event in events {
    undergo(edit gut, event)
    for _ in 0..3 {
      before = gut
      waves.beat(edit gut)
      expect_fair_moves(before, gut, waves.last)
    }
  }

  gut.pinch([])
  for _ in 0..1000 {
    if gut.morsels.is_empty() { break }
    waves.beat(edit gut)
  }

  expect gut.digested.sum() == gut.swallowed
}
