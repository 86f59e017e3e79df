import ./body { Role }

const fork = 0
const mouth = 1
const bell = 2
const bud = 3

// Three bodies around one chamber, of which the bell is the hungriest.
fn small_gut() -> Gut {
  var gut = Gut()
  _ = gut.sprout(none)
  _ = gut.sprout(fork, body: Body { role: :mouth, hunger: 0 })
  _ = gut.sprout(fork, body: Body { role: :bell, hunger: 693 })
  _ = gut.sprout(fork, body: Body { role: :bud, hunger: 498 })
  gut.pass_time()
  gut
}

// The chamber that each morsel is in, the oldest first.
pub fn places(gut: Gut) -> List<Int> { gut.morsels.map(morsel => Int(morsel.chamber)) }

// The hunger of each body that has this role, in order from the float.
pub fn hungers(gut: Gut, role: Role) -> List<Int> {
  gut.chambers
    .filter_map(chamber => chamber.body)
    .filter(body => body.role == role)
    .map(body => Int(body.hunger))
}

test "only a mouth swallows, and only until it's full" {
  var gut = small_gut()
  expect not gut.swallow(bell, :krill) and not gut.swallow(fork, :krill)
  for _ in 0..3 { expect gut.swallow(mouth, :krill) }
  expect not gut.swallow(mouth, :krill)
  expect gut.swallowed == 3
}

test "a morsel goes to the hungrier body, which digests it" {
  var gut = small_gut()
  _ = gut.swallow(mouth, :krill)
  gut.squeeze(mouth)
  gut.squeeze(fork)
  expect gut.digest(bud) is none
  expect gut.digest(bell) == Morsel { id: 0, flavor: :krill, chamber: bell }
  expect gut.digested == [0, 0, 1, 0] and gut.morsels.is_empty()
  expect gut.chambers[bell].body?.hunger == 400
}

test "a squeeze leaves behind the newest morsels, which don't fit" {
  var gut = small_gut()
  for _ in 0..2 { _ = gut.swallow(mouth, :krill) }
  gut.squeeze(mouth)
  for _ in 0..3 { _ = gut.swallow(mouth, :krill) }
  gut.squeeze(mouth)
  expect places(gut) == [fork, fork, fork, mouth, mouth]
}

test "a chamber waits for its hungrier side to relax, and doesn't feed the other" {
  var gut = small_gut()
  gut.clench(bell, 2)
  gut.pass_time()
  expect gut.aim(fork) is none
  gut.pass_time()
  expect gut.aim(fork) == bell
}

test "nothing enters a pinched chamber until it's let go" {
  var gut = small_gut()
  _ = gut.swallow(mouth, :krill)
  gut.pinch([fork])
  gut.squeeze(mouth)
  expect places(gut) == [mouth]
  gut.pinch([])
  gut.squeeze(mouth)
  expect places(gut) == [fork]
}

test "a chamber doesn't aim at a full neighbor until there's room in it" {
  var gut = small_gut()
  for _ in 0..3 { _ = gut.swallow(mouth, :krill) }
  gut.squeeze(mouth)
  gut.squeeze(fork)
  expect gut.load(bell) == 3 and gut.aim(fork) is none
  _ = gut.digest(bell)
  expect gut.aim(fork) == bell
}

test "a pinch is between two chambers only if it's on the way, or at an end" {
  var gut = small_gut()
  held = each(fork, mouth, bell, bud)
  gut.pinch([held])
  expect gut.is_pinched_between(mouth, bud) == (held != bell)
  expect gut.is_pinched_between(bud, mouth) == (held != bell)
  expect gut.is_pinched_between(mouth, mouth) == (held == mouth)
}
