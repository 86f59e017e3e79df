import random { Rng }
import shading { vec2 }
import test_tabs { css }
import ./anatomy { plan }
import ./gut { Gut }
import ./tank {
  hold, jostle, lips, meal_of, middle, numbers, poke, run, run_until, tally, tank_at, tap, trip_of,
}
import ./visit { Visit, visit_at }
import ./world { World }

fn says(world: World, number: Int) -> Text {
  card = world.cards().first_where(card => card.number == number) else panic("there's no such card")
  "{card.words()} {card.squeezes}"
}

test "a morsel goes forty chambers to the hindmost big bell, and stalls on the way" {
  var world = tank_at(20.0)
  tap(edit world, middle)
  expect says(world, 1) == "Swimming to a mouth. 0"
  run(edit world, 1.4)
  expect says(world, 1) == "Swimming to a mouth. 0"
  run(edit world, 0.2)
  expect trip_of(world, 1).trail[0] == world.colony.members(:mouth)[4]
  run(edit world, 7.5)
  expect world.cards()[0].words() == "Two waves met head-on."
  run(edit world, 5.0)
  expect world.cards()[0].words() == "Two waves met head-on."

  run(edit world, 1.4)
  expect says(world, 1) == "A swimming bell ate it. 40"
  expect meal_of(world, 1).chamber == world.colony.members(:bell)[9]
  expect tally(world) == (78, 16, 62)
  run(edit world, 8.0)
  expect world.cards().is_empty()
}

test "a squeeze counts even in the instant that the morsel is swallowed" {
  var world = tank_at(12.0)
  world.toggle_neck_pinch()
  tap(edit world, middle)
  var sooner = copy world
  run_until(edit sooner, later => trip_of(later, 1).stage != :swimming)
  expect trip_of(sooner, 1).squeezes == 1
  expect trip_of(sooner, 1).trail[0] == world.colony.members(:mouth)[3]
  run(edit world, 4.75)
  expect says(world, 1) == "A swimming bell ate it. 9"
}

test "a bud's third meal lets no jellyfish go" {
  var world = tank_at(20.0)
  world.toggle_neck_pinch()
  tap(edit world, middle)
  run(edit world, 3.5)
  expect world.colony.gut.digested[meal_of(world, 1).chamber] == 3 and numbers(world) == [1]
  while numbers(world) == [1] {
    expect says(world, 1) == "A bud ate it. 8"
    world.step()
  }
}

test "a morsel is stuck at a pinch until it's let go" {
  var world = tank_at(20.0)
  world.toggle_neck_pinch()
  run(edit world, 5.0)
  tap(edit world, lips(world, 0))
  run(edit world, 45.0)
  expect says(world, 1) == "Stuck at a pinch. 5"
  world.toggle_neck_pinch()
  run(edit world, 2.0)
  expect says(world, 1) == "A swimming bell ate it. 10"
}

test "food at a mouth that stays full gets away after forty seconds" {
  var world = tank_at(20.0)
  fork = world.colony.members(:mouth)[0] - 3
  hold(edit world, fork)
  run(edit world, 1.0)
  world.press(2, lips(world, 0), :krill)
  run(edit world, 5.0)
  world.lift(2)
  tap(edit world, lips(world, 0))
  food = trip_of(world, 2).food

  // A prey's age is added up in an F32, which takes one step more to reach forty.
  for _ in 0..=40 * 60 {
    expect world.plankton.prey.count(prey => food.has(prey.id)) == 6
    expect says(world, 2) == "Swimming to a mouth. 0"
    world.step()
  }

  expect says(world, 2) == "It got away. 0"
}

// The slow way to follow a touch, which looks only at the gut. It works for a touch whose food is
// the only food of its flavor.
type Watcher { flavor: Flavor, morsel: Morsel? = none, path: List<Size> = [], ending: Text? = none }

fn Watcher.watch(edit self, before: Gut, gut: Gut) {
  if @ending is not none { return }
  if @morsel is none {
    first = gut.morsels.first_where(morsel => morsel.flavor == @flavor) else return
    @morsel = first

    // If it has left the mouth already, that's the next chamber along its branch.
    @path.push(if plan[first.chamber].role == :mouth { first.chamber } else { first.chamber + 1 })
  }

  at = @path[@path.size - 1]
  if gut.morsels.first_where(morsel => morsel.id == @morsel?.id) is some(morsel) {
    if morsel.chamber == at { return }
    expect plan[at].parent == morsel.chamber or plan[morsel.chamber].parent == at
    @path.push(morsel.chamber)
    return
  }

  expect gut.digested[at] == before.digested[at] + 1
  @ending = match plan[at].role else panic("there's no body there") {
    :bell => "A swimming bell ate it."
    :shield => "A shield ate it."
    :float => "The float ate it."
    :bud if gut.digested[at] % 2 == 0 => "A bud ate it, and let a jellyfish go."
    :bud => "A bud ate it."
    :mouth => panic("a mouth has eaten")
  }
}

fn Watcher.words(self, colony: Colony) -> Text {
  if @ending is some(words) { return words }
  at = @path.last() else return "Swimming to a mouth."
  gut = colony.gut
  side = List
    .filled_by(gut.chambers.size, other => other)
    .filter(other => plan[other].parent == at or plan[at].parent == other)
    .filter(other => gut.chambers[other].signal > gut.chambers[at].signal)
    .min_by(other => (-gut.chambers[other].signal, other))
  rules = [
    (gut.chambers[at].is_pinched or gut.chambers[side else at].is_pinched, "Stuck at a pinch."),
    (colony.waves.stalled.has(at), "Two waves met head-on."),
    (gut.morsels.count(morsel => side == morsel.chamber) == 3, "Waiting for room."),
    (gut.chambers[at].signal == 0, "Nobody's hungry yet."),
  ]
  rules.first_where(rule => rule.0)?.1 else "Heading for the hungriest."
}

// Pokes fall in any step, a beat's too, on a watched morsel's chamber and on those on either side.
fn hurry(edit world: World, edit rng: Rng, watchers: [Watcher]) {
  stem = world.colony.stem_chambers()
  for watcher in watchers {
    rank = stem.find(watcher.path.last() else continue) else continue
    if rng.below(4) > 0 { continue }
    for _ in 0..3 {
      if stem.get(rank + rng.below(3) - 1) is some(at) { poke(edit world, at) }
    }
  }
}

test "two visitors' cards agree with a slow watcher in a crowd" {
  set_time_limit(600s)
  var heard = Set<Text>(), has_gone_back = false
  start = tank_at(25.0)
  expect start.colony.gut.morsels.all(morsel => morsel.flavor == :copepod)
  for seed in 0..50 {
    var rng = random.new(seed), world = copy start
    var watchers = [Watcher { flavor: :krill }, Watcher { flavor: :firefly }]
    for watcher in watchers {
      tap(edit world, vec2(F32(rng.float()), 0.97), flavor: watcher.flavor)
    }

    for tick in 0..45 * 60 {
      if tick % 30 == 0 { jostle(edit world, edit rng) }
      if seed >= 40 { hurry(edit world, edit rng, watchers) }
      before = copy world.colony.gut
      world.step()
      for edit watcher in watchers {
        watcher.watch(before, world.colony.gut)
        card = world.cards().first_where(card => card.flavor == watcher.flavor) else {
          expect watcher.morsel is none or watcher.ending is not none
          continue
        }

        heard.add(card.words())
        if card.news == :got_away {
          expect watcher.morsel is none
            and world.plankton.prey.all(prey => prey.flavor != watcher.flavor)
        } else {
          expect card.words() == watcher.words(world.colony)
        }

        trail = trip_of(world, card.number).trail
        expect card.squeezes == max(watcher.path.size - 1, 0)
          and Set.of(trail) == Set.of(watcher.path)
        if trail.size < watcher.path.size { has_gone_back = true }
      }
    }
  }

  // That's every saying but the float's.
  expect heard.size == 11 and has_gone_back
}

// The float seldom eats, so this takes many trips.
test "a card names the float just when the float has eaten its morsel" {
  set_time_limit(300s)
  var world = tank_at(0.0)
  for _ in 0..1200 {
    if numbers(world).size < 3 { tap(edit world, lips(world, 0)) }
    run(edit world, 1.0)
    for card in world.cards() {
      is_floats = trip_of(world, card.number).stage is :eaten(meal) and meal.chamber == 0
      expect (card.words() == "The float ate it.") == is_floats
      if is_floats { return }
    }
  }

  panic("the float has had none in twenty minutes")
}

test "a card shows its trip from the tap until eight seconds after the meal, in place of the label"
    with test_tabs {
  set_time_limit(480s)
  var visit = visit_at(20.0, frames_per_second: 10)
  expect visit.tab.count(css(".tour-label")) == 1 and visit.tab.count(css(".trips li")) == 0
  visit.tap(vec2(0, 0))
  visit.choose(:copepod)
  expect visit.card(1) == ["1", "Krill", "0 squeezes", "Swimming to a mouth."]
  expect visit.tab.count(css(".tour-label")) == 0

  visit.skip(15.5)
  expect visit.card(1) == ["1", "Krill", "40 squeezes", "A swimming bell ate it."]
  expect visit.tally() == ["78", "16", "62"]
  visit.skip(7.9)
  expect visit.tab.count(css(".tour-label")) == 0 and visit.tab.count(css(".trips li")) == 1
  visit.skip(0.1)
  expect visit.tab.count(css(".tour-label")) == 1 and visit.tab.count(css(".trip-1")) == 0
}

test "a card counts one squeeze, and then two squeezes" with test_tabs {
  set_time_limit(480s)
  var visit = visit_at(20.0)
  visit.tap(visit.pixel(800, 450))
  visit.skip(1.8)
  expect visit.card(1)[2] == "1 squeeze"
  visit.skip(0.2)
  expect visit.card(1)[2] == "2 squeezes"
}

test "a tap on a card drops food in the water behind it" with test_tabs {
  set_time_limit(480s)
  var visit = Visit()
  visit.tap(vec2(0, 0))
  visit.choose(:firefly)
  box = visit.tab.bounding_box(css(".trips li"))
  (x, y) = (box.x + box.width / 2.0, box.y + 2.0)
  visit.tab.finger_down(css("html"), x, y)
  visit.twin.press(1, vec2(F32(x) / 800, F32(y) / 500), :firefly)
  visit.lift()
  visit.watch(2)
  expect visit.card(2) == ["2", "Sea fireflies", "0 squeezes", "Swimming to a mouth."]
  prey = visit.twin.plankton.prey.filter(prey => prey.flavor == :firefly).max_by(prey => prey.id)
    else panic("nothing was dropped")
  expect visit.color(prey.at).g > 200
}
