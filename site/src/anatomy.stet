// The plan of a full-grown colony. A float leads two rows of swimming bells and a bare neck, and
// behind those the same small group of bodies repeats to the end of the stem.
import ./body { Body, Role }
import ./gut { Gut }

// The big bells keep to their own side of the stem. Other bodies float above it or hang below it,
// whichever way the colony is heading.
pub type Side = left | right | above | below

// `rank` counts along the stem from the float. `role` is that of the body at the branch's end.
pub type Place = stem(rank: Size) | branch(role: Role, side: Side)

// One chamber of the plan, which has the same number in a gut. It has a `role` if it has a body.
pub data Part { parent: Size?, place: Place, role: Role? = none }

// `length` counts the branch's chambers, with its body's own.
data Branch { role: Role, side: Side, length: Size = 1 }

const big_bells = 10
const neck_length = 4
pub const first_groups = 5
const most_groups = 8
const meals_per_chamber = 14

// A place on the stem that has all the big bells on one side, and all the mouths on the other.
pub const neck_rank = big_bells + neck_length

const group: List<Branch?> = [
  Branch { role: :shield, side: :above },
  Branch { role: :mouth, side: :below, length: 3 },
  Branch { role: :shield, side: :above },
  none,
  Branch { role: :bud, side: :below, length: 2 },
  Branch { role: :bell, side: :above, length: 2 },
]

pub const plan: List<Part> = plan_with(most_groups)
const first_size = plan_with(first_groups).size

// What branches from each chamber of the stem, behind the float.
fn branches(groups: Size) -> List<Branch?> {
  var all: List<Branch?> = [none]
  for k in 0..big_bells {
    all.push(Branch { role: :bell, side: if k % 2 == 0 { :left } else { :right } })
  }

  all.grow_by(neck_length, none)
  for _ in 0..groups { all.extend(group) }
  all
}

fn plan_with(groups: Size) -> List<Part> {
  var parts: List<Part> = [Part { parent: none, place: :stem(0), role: :float }]
  var stem_end = 0
  for index, found in branches(groups) {
    parts.push(Part { parent: stem_end, place: :stem(index + 1) })
    stem_end = parts.size - 1
    branch = found else continue
    for k in 1..=branch.length {
      role: Role? = if k == branch.length { branch.role } else { none }
      parts.push(Part { parent: parts.size - 1, place: :branch(branch.role, branch.side), role })
    }
  }

  parts
}

pub fn young_gut() -> Gut {
  var gut = Gut()
  for _ in 0..first_size { grow(edit gut) }
  gut
}

// The colony earns each new chamber by digesting.
pub fn is_ready_to_grow(gut: Gut) -> Bool {
  gut.chambers.size < min(first_size + gut.digested.sum() / meals_per_chamber, plan.size)
}

// Adds the plan's next chamber, if there is one. Bodies begin at different hungers, so that they
// don't all call at once.
pub fn grow(edit gut: Gut) {
  at = gut.chambers.size
  part = plan.get(at) else return
  _ = gut.sprout(part.parent, body: part.role.map(role => Body {
    role,
    hunger: min(at * 137 % 400, role.peak),
  }))
}
