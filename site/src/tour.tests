import test_tabs { css }
import ./bodies
import ./sea { Sea }
import ./tank { run }
import ./visit { Visit, visit_at }
import ./world { World }

test "each label points at a body of its own kind, with a pause after it" {
  colony = Colony(Sea(160, 100, 0.0))
  for number, (name, role) in [
    ("Mouth", Role.mouth),
    ("Swimming bell", Role.bell),
    ("Bud", Role.bud),
    ("Shield", Role.shield),
    ("Float", Role.float),
  ] {
    label = label_at(colony, F64(number) * 14.0 + 4.0) else panic("there's no label")
    expect label.stop.name == name
    expect colony.members(role).any(at => (colony.joints[at].at - label.subject).length() < 3.1)
    expect label_at(colony, F64(number) * 14.0 + 10.0) is none
  }
}

test "a label names a mouth, and then a bell, and all the words fit on a phone" with test_tabs {
  set_time_limit(480s)
  var visit = Visit()
  expect visit.tab.texts(css(".tour-label *")) == ["Mouth", "It eats for everyone."]
  box = visit.tab.bounding_box(css(".tour-label"))
  (x, y) = visit.on_screen(visit.twin.shown_label()?.at else panic("there's no label"))
  expect (box.x + box.width / 2.0 - x).hypot(box.y + box.height / 2.0 - y) < 2.0

  visit.tab.resize(390, 800)
  visit.watch(15)
  expect visit.tab.texts(css(".tour-label strong")) == ["Swimming bell"]
  for selector in ["h1", ".tally", ".tour-label", ".segmented"] {
    part = visit.tab.bounding_box(css(selector))
    expect part.x >= 0.0 and part.x + part.width <= 390.0
  }
}

// Points all over the ten big bells, as they're drawn.
fn big_bell_points(world: World) -> List<Vec2> {
  figures = bodies.of(world.colony, world.sea())[world.colony.medusae.size..]
    .filter(figure => figure.role == :bell)
  figures[..10].flat_map(bell => List.filled_by(15, k => {
    bell.at + vec2(F32(k / 3) * 0.25, F32(k % 3 - 1) * 0.4).rotate(bell.heading) * bell.size
  }))
}

test "on a phone, a minute after loading, the label is off the big bells" with test_tabs {
  set_time_limit(960s)
  visit = visit_at(60.2, width: 390, height: 844)
  box = visit.tab.bounding_box(css(".tour-label"))
  expect visit.tab.texts(css(".tour-label strong")) == ["Float"]
  expect box.x >= 0.0 and box.x + box.width <= 390.0
  for point in big_bell_points(visit.twin) {
    (x, y) = visit.on_screen(point)
    expect not (box.x < x < box.x + box.width and box.y < y < box.y + box.height)
  }
}

test "the label stays off the big bells and in the window, and misses no stop, as the colony grows" {
  set_time_limit(600s)
  (width, height) = each((390, 844), (360, 640), (844, 390), (1280, 720))
  var world = World(width, height)

  // The widest label is 174 pixels by 44 on these screens.
  half = vec2(87, 22) * world.sea().pixel
  for second in 1..=600 {
    run(edit world, 1.0)
    if second % 14 is not 1..=7 { continue }
    label = world.shown_label() else panic("there's no label")
    expect big_bell_points(world).all(point => ((point - label.at) / half).max_abs_component() > 1)
    expect ((label.at.map(abs) + half) / world.sea().size).max_abs_component() < 0.5
  }
}
