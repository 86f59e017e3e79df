// The gut that the whole colony shares, and the morsels in it. Other modules can change a Gut only
// through these methods, so its rules hold whatever they do.
import ./body { Body, meal }
import ./canal { Chamber, are_neighbors, is_tree, signals_hunger }

// The most morsels that one chamber can hold.
pub const capacity = 3

pub type Flavor = copepod | krill | firefly

// Morsels are numbered in the order that they were swallowed.
pub data Morsel { id: Size, flavor: Flavor, chamber: Size }

// `digested` has a count for each chamber, of the morsels that its body has digested.
pub type Gut {
  pub readonly chambers: List<Chamber> = [],
  pub readonly morsels: List<Morsel> = [],
  pub readonly digested: List<Size> = [],
  pub readonly swallowed: Size = 0,
}
  claim @digested.size == @chambers.size
  // Every morsel swallowed is in one chamber or has been digested by one body.
  claim @swallowed == @morsels.size + @digested.sum()
  claim every morsel in @morsels { morsel.chamber < @chambers.size and morsel.id < @swallowed }
  claim every later in 0..@morsels.size {
    every earlier in 0..later { @morsels[earlier].id < @morsels[later].id }
  }
  // A chamber never overfills.
  claim every at in 0..@chambers.size { count_in(@morsels, at) <= capacity }
  // The canal is all one piece, with no loops.
  claim is_tree(@chambers)
  // No chamber is ever cut off or moved, and no body is lost or changes its job.
  claim every method {
    @chambers.size >= old @chambers.size and every at, was in old @chambers {
      @chambers[at].parent == was.parent and @chambers[at].body?.role == was.body?.role
    }
  }
  // These say which methods may change what, so they hold for any that's added later too.
  claim every method except [sprout] { @chambers.size == old @chambers.size }
  claim every method except [swallow] { @swallowed == old @swallowed }
  claim every method except [swallow, squeeze, digest] { @morsels == old @morsels }
  claim every method except [sprout, digest] { @digested == old @digested }
  claim every method except [pinch] {
    every at, was in old @chambers { @chambers[at].is_pinched == was.is_pinched }
  }

fn count_in(morsels: [Morsel], at: Int) -> Int { morsels.count(morsel => morsel.chamber == at) }

pub fn Gut.new() -> Gut { Gut {} }

pub fn Gut.load(self, at: Size) -> Int { count_in(@morsels, at) }

pub fn Gut.is_open(self, at: Size) -> Bool {
  require at < @chambers.size
  claim result
    == (not @chambers[at].is_pinched
      and @chambers[at].clenched_for == 0
      and @morsels.count(morsel => morsel.chamber == at) < 3)

  not @chambers[at].is_shut() and @load(at) < capacity
}

// Whether there's a pinch on the way from one chamber to another, or at either end.
pub fn Gut.is_pinched_between(self, a: Size, b: Size) -> Bool {
  var earlier = min(a, b), later = max(a, b)
  while earlier != later and not @chambers[later].is_pinched {
    parent = @chambers[later].parent else panic("only the first chamber has no parent")
    (earlier, later) = (min(earlier, parent), max(earlier, parent))
  }

  @chambers[later].is_pinched
}

// Adds an empty chamber, and returns its number. Only the first has no parent.
pub fn Gut.sprout(edit self, parent: Size?, body: Body? = none) -> Size {
  require if parent is some(at) { at < @chambers.size } else { @chambers.is_empty() }
  claim result == old @chambers.size
  claim @chambers == old @chambers + [Chamber { parent, body }]
  claim @morsels == old @morsels and @digested == old @digested + [0]

  @chambers.push(Chamber { parent, body })
  @digested.push(0)
  @chambers.size - 1
}

// Pinches these chambers shut, and lets go of all the others.
pub fn Gut.pinch(edit self, held: [Size]) {
  claim identical(self, Gut { ..old self, chambers: @chambers })
  claim every at, was in old @chambers {
    @chambers[at] == Chamber { ..was, is_pinched: held.has(at) }
  }

  for at, edit chamber in @chambers { chamber.is_pinched = held.has(at) }
}

pub fn Gut.clench(edit self, at: Size, beats: Size) {
  claim identical(self, Gut { ..old self, chambers: @chambers })
  claim every other, was in old @chambers {
    @chambers[other] == if other == at { Chamber { ..was, clenched_for: beats } } else { was }
  }

  @chambers[at].clenched_for = beats
}

// Lets one beat go by, in which muscles relax, and bodies get hungrier and call for food.
pub fn Gut.pass_time(edit self) {
  claim identical(self, Gut { ..old self, chambers: @chambers })
  claim signals_hunger(@chambers)
  claim every at, was in old @chambers {
    @chambers[at].clenched_for == max(was.clenched_for - 1, 0)
  }

  claim every at, was in old @chambers {
    if was.body is some(body) {
      @chambers[at].body?.hunger == some(min(body.hunger + body.role.appetite, body.role.peak))
    }
  }

  for edit chamber in @chambers {
    chamber.clenched_for = max(chamber.clenched_for - 1, 0)
    if edit chamber.body is some(body) { body.work() }
  }

  canal.spread_hunger(edit @chambers)
}

// Returns whether the morsel went down.
pub fn Gut.swallow(edit self, at: Size, flavor: Flavor) -> Bool {
  require at < @chambers.size
  claim result == old (@chambers[at].body?.role == :mouth and @is_open(at))
  claim @chambers == old @chambers
  claim if result {
    @morsels == old @morsels + [Morsel { id: old @swallowed, flavor, chamber: at }]
  } else {
    identical(self, old self)
  }

  if @chambers[at].body?.role != :mouth or not @is_open(at) { return false }
  @morsels.push(Morsel { id: @swallowed, flavor, chamber: at })
  @swallowed += 1
  true
}

// Where a chamber would squeeze to. If its hungrier side isn't open, it waits, and doesn't send
// food the wrong way.
pub fn Gut.aim(self, from: Size) -> Size? {
  require from < @chambers.size
  claim if result is some(to) {
    to < @chambers.size
      and are_neighbors(@chambers, from, to)
      and @is_open(to)
      and @chambers[to].signal > @chambers[from].signal
      and every other in 0..@chambers.size {
        if are_neighbors(@chambers, from, other) { @chambers[other].signal <= @chambers[to].signal }
      }
  }

  claim if @chambers[from].is_shut() { result is none }

  // It holds back only if it's shut, or no side is hungrier, or a hungriest side isn't open.
  claim if result is none and not @chambers[from].is_shut() {
    if canal.hungrier_side(@chambers, from) is some(side) { not @is_open(side) }
  }

  if @chambers[from].is_shut() { return none }
  to = try canal.hungrier_side(@chambers, from)
  if @is_open(to) { to } else { none }
}

// Pushes as many of a chamber's morsels as will fit to where it aims, the oldest first.
pub fn Gut.squeeze(edit self, from: Size) {
  require from < @chambers.size
  claim identical(self, Gut { ..old self, morsels: @morsels })
  claim @morsels.size == old @morsels.size
  claim every index, before in old @morsels {
    @morsels[index] == before
      or (before.chamber == from
        and old @aim(from) is some(to)
        and @morsels[index] == Morsel { ..before, chamber: to })
  }

  claim if old @aim(from) is some(to) {
    @load(to) == min(capacity, (old self).load(to) + old @load(from))
      and @load(from) + @load(to) == (old self).load(to) + old @load(from)
  }

  claim every other in 0..@chambers.size {
    other == from or old @aim(from) == other or @load(other) == (old self).load(other)
  }

  // Nothing slips into a pinch, or out of one.
  claim every index, before in old @morsels {
    if @chambers[before.chamber].is_pinched or @chambers[@morsels[index].chamber].is_pinched {
      @morsels[index] == before
    }
  }

  to = @aim(from) else return
  shift(edit @morsels, from, to)
}

fn shift(edit morsels: List<Morsel>, from: Size, to: Size) {
  proved require from != to and count_in(morsels, to) <= capacity

  spec before = morsels
  room = capacity - count_in(morsels, to)
  var moved = 0
  for index in 0..morsels.size {
    invariant moved == min(room, count_in(before[..index], from))
    invariant every at: Int {
      count_in(morsels, at) - count_in(before, at)
        == (if at == to { moved } else if at == from { -moved } else { 0 })
    }

    if moved < room and morsels[index].chamber == from {
      morsels[index].chamber = to
      moved += 1
    }
  }
}

// Has a hungry body digest the oldest morsel in its own chamber, and returns that morsel.
pub fn Gut.digest(edit self, at: Size) -> Morsel? {
  require at < @chambers.size
  spec hunger = old @chambers[at].body?.hunger else 0
  claim (result is not none) == (hunger >= meal and old @load(at) > 0)
  claim if result is some(eaten) {
    eaten.chamber == at
      and is_permutation(@morsels + [eaten], old @morsels)
      and @digested[at] == old @digested[at] + 1
      and @chambers[at].body?.hunger == some(hunger - meal)
  } else {
    identical(self, old self)
  }

  claim every other in 0..@digested.size {
    other == at or @digested[other] == (old @digested)[other]
  }

  claim every other, was in old @chambers {
    @chambers[other] == if other == at { Chamber { ..was, body: @chambers[at].body } } else { was }
  }

  body = try @chambers[at].body
  if not body.wants_food() { return none }
  index = try @morsels.find_where(morsel => morsel.chamber == at)
  @chambers[at].body = Body { ..body, hunger: body.hunger - meal }
  @digested[at] += 1
  @morsels.remove(index)
}
