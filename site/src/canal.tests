// A straight canal of five chambers, with a bell at each end.
fn between(first: Hunger, last: Hunger, pinched: Size? = none) -> List<Chamber> {
  var chambers =
    List.filled_by(5, at => Chamber { parent: Size.of(at - 1), is_pinched: pinched == at })
  chambers[0].body = Body { role: :bell, hunger: first }
  chambers[4].body = Body { role: :bell, hunger: last }
  spread_hunger(edit chambers)
  chambers
}

fn signals(chambers: [Chamber]) -> List<Int> { chambers.map(chamber => Int(chamber.signal)) }

test "a call fades with distance, and a body with no room for a meal makes none" {
  expect signals(between(800, 299)) == [800, 790, 780, 770, 760]
  expect signals(between(299, 299)) == [0, 0, 0, 0, 0]
}

test "a pinch halves the call that passes through it, or begins in it" {
  expect signals(between(800, 0, pinched: 2)) == [800, 790, 390, 380, 370]
  expect signals(between(800, 0, pinched: 0)) == [400, 390, 380, 370, 360]
}

test "the hungrier side is the one with the stronger call" {
  expect hungrier_side(between(800, 700), 2) == 1
  expect hungrier_side(between(700, 800), 2) == 3
}

test "of two equal calls the nearer wins, and midway between them the earlier does" {
  expect hungrier_side(between(800, 800), 3) == 4
  expect hungrier_side(between(800, 800), 2) == 1
}

test "there's no hungrier side at the hungriest body, or when nobody calls" {
  expect hungrier_side(between(800, 700), 0) is none
  expect hungrier_side(between(0, 0), 2) is none
}

// The slow way to find a signal, which asks each neighbor in turn what it hears from beyond.
fn heard_at(chambers: [Chamber], at: Size, asked_by: Size?) -> Int {
  var loudest = 0
  for other in 0..chambers.size {
    if asked_by != other and are_neighbors(chambers, at, other) {
      loudest = max(loudest, heard_at(chambers, other, at) - 10)
    }
  }

  hunger = chambers[at].body?.hunger else 0
  if hunger >= 300 { loudest = max(loudest, hunger) }
  if chambers[at].is_pinched { loudest / 2 } else { loudest }
}

test "two sweeps find the strongest call in any canal" (parts: List<(u8, Body?, Bool)>) {
  var chambers = List<Chamber>()
  for at, (pick, body, is_pinched) in parts {
    chambers.push(Chamber {
      parent: if at == 0 { none } else { Int(pick) % at },
      body,
      is_pinched,
      signal: 999,
    })
  }

  spread_hunger(edit chambers)
  for at, chamber in chambers { expect chamber.signal == heard_at(chambers, at, none) }
}
