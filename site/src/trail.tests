import math { tau }
import shading { direction }
import test_tabs { TestColor, css }
import ./tank { lips, meal_of, middle, morsel_of, run, run_until, tank_at, tap, trip_of }
import ./visit { Visit, visit_at }

test "the hindmost big bell wears the number of the morsel that it ate, for eight seconds" {
  var world = tank_at(20.0)
  tap(edit world, middle)
  expect badges(world).is_empty()
  run(edit world, 15.5)
  bell = world.colony.joints[world.colony.members(:bell)[9]]
  [badge] = badges(world) else panic("there isn't just one")
  expect badge.number == 1 and (badge.at - (bell.at + bell.heading * 6)).length() < 0.01
  run(edit world, 8.0)
  var marks = Marks()
  mark(edit marks, world)
  expect badges(world).is_empty() and marks == Marks()
}

test "a bud wears the number of its third meal" {
  var world = tank_at(20.0)
  world.toggle_neck_pinch()
  tap(edit world, middle)
  run(edit world, 3.5)
  meal = meal_of(world, 1)
  expect (badges(world)[0].wearer - world.colony.joints[meal.chamber].at).length() < 3.1
}

test "a jellyfish swims off with the number of the meal that let it go" {
  set_time_limit(120s)
  var world = tank_at(20.0)
  for _ in 0..120 * 60 {
    if world.cards().any(card => card.news == :freed_medusa) { break }
    if world.cards().size < 3 { tap(edit world, lips(world, 4)) }
    world.step()
  }

  card = world.cards().first_where(card => card.news == :freed_medusa) else panic("none was let go")
  meal = meal_of(world, card.number)
  bud = world.colony.joints[meal.chamber].at
  for (seconds, is_near) in [(0.0, true), (7.9, false)] {
    run(edit world, seconds)
    badge = badges(world).first_where(badge => badge.number == card.number) else panic("it's gone")
    expect world.colony.medusae.any(medusa => medusa.at == badge.wearer)
    expect ((badge.wearer - bud).length() < 5) == is_near
  }
}

test "the numbers of morsels that travel together never hide each other" {
  var world = tank_at(20.0)
  world.toggle_neck_pinch()
  run(edit world, 5.0)
  mouth = each(0..5)
  for _ in 0..3 { tap(edit world, lips(world, mouth)) }
  run_until(edit world, later => badges(later).size > 1)
  for _ in 0..20 * 60 {
    all = badges(world)
    for index, badge in all {
      expect all[..index].all(other => (other.at - badge.at).length() > 5.3)
    }

    world.step()
  }
}

// The colors at eight points around a circle.
fn colors_around(visit: Visit, at: Vec2, radius: F32) -> List<TestColor> {
  List.filled_by(8, k => visit.color(at + direction(F32(k) * tau / 8) * radius))
}

fn is_ringed(visit: Visit, at: Vec2, radius: F32) -> Bool {
  colors_around(visit, at, radius).count(color => color.g > 140 and color.g > color.b) >= 4
}

test "marked prey and a trail are drawn in the trip's color, and the morsel wears its number"
    with test_tabs {
  set_time_limit(960s)
  var visit = visit_at(20.0)
  visit.tap(vec2(0, 0))
  visit.watch(1)
  food = trip_of(visit.twin, 1).food
  prey = visit.twin.plankton.prey.first_where(prey => food.has(prey.id)) else panic("they're gone")
  expect is_ringed(visit, prey.at, 1.7) and visit.tab.count(css(".trip-badge")) == 0

  visit.watch(6)
  passed = trip_of(visit.twin, 1).trail[5]
  expect is_ringed(visit, visit.place_of(passed), 1.6)
  expect not is_ringed(visit, visit.neck(), 1.6)
  morsel = morsel_of(visit.twin, 1)
  badge = badges(visit.twin)[0]
  expect (badge.wearer - visit.place_of(morsel.chamber)).length() < 4
  (box, (x, y)) = (visit.tab.bounding_box(css(".trip-badge", text: "1")), visit.on_screen(badge.at))
  expect box.height > 24.0
    and (box.x + box.width / 2.0 - x).hypot(box.y + box.height / 2.0 - y) < 2.0

  visit.watch(17)
  expect not is_ringed(visit, visit.place_of(passed), 1.6)
  expect visit.tab.count(css(".trip-badge")) == 0
}
