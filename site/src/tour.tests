import test_tabs { css }
import ./bodies
import ./sea { Sea }
import ./tank { run }
import ./visit { Visit, visit_at }
import ./world { World }

test "each label points at a body of its own kind, with a pause after it" {
  colony = Colony(Sea(160, 100, 0.0))
  for number, (name, role) in [
    ("Mouth", Role.mouth),
    ("Swimming bell", Role.bell),
    ("Bud", Role.bud),
    ("Shield", Role.shield),
    ("Float", Role.float),
  ] {
    tag = tag_at(colony, F64(number) * 14.0 + 4.0) else panic("there's no label")
    expect tag.stop.name == name
    expect colony.members(role).any(at => (colony.joints[at].at - tag.subject).length() < 3.1)
    expect tag_at(colony, F64(number) * 14.0 + 10.0) is none
  }
}

test "a label names a mouth, and then a bell, and all the words fit on a phone" with test_tabs {
  set_time_limit(480s)
  var visit = Visit()
  expect visit.tab.texts(css(".tag *")) == ["Mouth", "It eats for everyone."]
  label = visit.tab.bounding_box(css(".tag"))
  (x, y) = visit.on_screen(visit.twin.tag()?.at else panic("there's no label"))
  expect (label.x + label.width / 2.0 - x).hypot(label.y + label.height / 2.0 - y) < 2.0

  visit.tab.resize(390, 800)
  visit.watch(15)
  expect visit.tab.texts(css(".tag strong")) == ["Swimming bell"]
  for part in ["h1", ".tally", ".tag", ".segmented"] {
    box = visit.tab.bounding_box(css(part))
    expect box.x >= 0.0 and box.x + box.width <= 390.0
  }
}

// Points all over the ten big bells, as they're drawn.
fn big_bell_points(world: World) -> List<Vec2> {
  figures = bodies.of(world.colony, world.sea())[world.colony.medusae.size..]
    .filter(figure => figure.role == :bell)
  figures[..10].flat_map(bell => List.filled_by(15, k => {
    bell.at + vec2(F32(k / 3) * 0.25, F32(k % 3 - 1) * 0.4).rotate(bell.heading) * bell.size
  }))
}

test "on a phone, a minute after loading, the label is off the big bells" with test_tabs {
  set_time_limit(960s)
  visit = visit_at(60.2, width: 390, height: 844)
  label = visit.tab.bounding_box(css(".tag"))
  expect visit.tab.texts(css(".tag strong")) == ["Float"]
  expect label.x >= 0.0 and label.x + label.width <= 390.0
  for point in big_bell_points(visit.twin) {
    (x, y) = visit.on_screen(point)
    expect not (label.x < x < label.x + label.width and label.y < y < label.y + label.height)
  }
}

test "the label stays off the big bells and in the window, and misses no stop, as the colony grows" {
  set_time_limit(600s)
  (width, height) = each((390, 844), (360, 640), (844, 390), (1280, 720))
  var world = World(width, height)

  // The widest label is 174 pixels by 44 on these screens.
  half = vec2(87, 22) * world.sea().pixel
  for second in 1..=600 {
    run(edit world, 1.0)
    if second % 14 is not 1..=7 { continue }
    tag = world.tag() else panic("there's no label")
    expect big_bell_points(world).all(point => ((point - tag.at) / half).max_abs_component() > 1)
    expect ((tag.at.map(abs) + half) / world.sea().size).max_abs_component() < 0.5
  }
}
