// The living animal. It ties the gut, which goes by beats, to a shape that moves smoothly.
import shading { Vec2, mix }
import ./anatomy { plan }
import ./body { Role }
import ./canal
import ./gut { Flavor, Gut, Morsel }
import ./look { Look }
import ./medusa { Medusa }
import ./morsels { Morsels, Seen }
import ./pose { Joint }
import ./sea { Sea }
import ./stem { Stem }
import ./tentacle { Tentacle }
import ./waves { Waves, has_lost_nothing, has_moved_fairly }

const beats_per_second = 4
const meals_per_medusa = 2

// A finger this near to the stem takes hold of it.
const pinching_distance = 3.6

pub data Pinch { chamber: Size, at: Vec2 }

// `joints` and `looks` have an item for each chamber. `phase` goes from 0 to 1 between beats.
// `pokes` has the chambers that are to squeeze in the next step, in order.
pub type Colony {
  pub readonly gut: Gut,
  pub readonly joints: List<Joint>,
  pub readonly looks: List<Look>,
  pub readonly tentacles: List<Tentacle> = [],
  pub readonly medusae: List<Medusa> = [],
  pub readonly waves: Waves = Waves(),
  pub readonly pokes: List<Size> = [],
  morsels: Morsels = Morsels(),
  stem: Stem = Stem(),
  phase: F32 = 0,
}

pub fn Colony.new(sea: Sea) -> Colony {
  gut = anatomy.young_gut()
  size = gut.chambers.size
  var colony = Colony {
    gut,
    joints: List.filled(size, Joint {}),
    looks: List.filled(size, Look {}),
  }

  // One long step is enough for every joint to swell and settle.
  colony.stem.swim(sea, colony.stem_chambers().size, 0)
  pose.follow(edit colony.joints, colony.stem.points, sea, 3)
  colony.tentacles = colony.members(:mouth).map(at => Tentacle(at, colony.joints[at].at))
  colony
}

pub fn Colony.step(edit self, pinches: [Pinch], sea: Sea, seconds: F32) {
  claim @gut.chambers.size >= old @gut.chambers.size
  claim every at in 0..old @gut.chambers.size {
    @gut.chambers[at].is_pinched == pinches.any(pinch => pinch.chamber == at)
  }

  claim has_moved_fairly(old @gut, @gut)
  claim has_lost_nothing(old @gut, @gut)
  claim @gut.swallowed == old @gut.swallowed
  claim every at in @pokes { (old @pokes).has(at) }

  @gut.pinch(pinches.map(pinch => pinch.chamber))
  has_moved_food = @answer_pokes()
  @phase += seconds * beats_per_second

  // The beat waits a step for food that a poke has moved, or a morsel could jump a chamber.
  if @phase >= 1 and not has_moved_food {
    @phase -= 1
    @beat()
  }

  for at, edit look in @looks { look.follow(@gut.chambers[at], seconds) }
  @swim(pinches, sea, seconds)
  @morsels.follow(@gut, @joints, seconds)
  for edit tentacle in @tentacles { tentacle.drift(@joints[tentacle.mouth], sea, seconds) }
  for edit medusa in @medusae { medusa.swim(sea, seconds) }
  @medusae.retain(medusa => not medusa.is_gone())
}

pub fn Colony.poke(edit self, chamber: Size) { @pokes.push(chamber) }

// Returns whether any food moved. A chamber that has just been given some keeps its poke for the
// next step, and one that can't squeeze still flinches, so that the visitor gets an answer.
fn Colony.answer_pokes(edit self) -> Bool {
  claim if old @pokes.is_empty() { not result and identical(self, old self) }
  claim every at in @pokes { (old @pokes).has(at) }
  claim has_moved_fairly(old @gut, @gut) and has_lost_nothing(old @gut, @gut)
  claim result or @gut.morsels == old @gut.morsels
  claim @gut.swallowed == old @gut.swallowed and @gut.digested == old @gut.digested
  claim @gut.chambers.size == old @gut.chambers.size
  claim every at, was in old @gut.chambers {
    @gut.chambers[at].parent == was.parent and @gut.chambers[at].is_pinched == was.is_pinched
  }

  var pushed_into = List<Size>()
  for at in replace(edit @pokes, []) {
    // A morsel that has moved is in a chamber that won't squeeze in this step.
    invariant @gut.morsels.size == old @gut.morsels.size and every index, was in old @gut.morsels {
      now = @gut.morsels[index]
      now == was
        or (now == Morsel { ..was, chamber: now.chamber }
          and pushed_into.has(now.chamber)
          and canal.are_neighbors(@gut.chambers, was.chamber, now.chamber)
          and not @gut.chambers[was.chamber].is_pinched
          and not @gut.chambers[now.chamber].is_pinched)
    }

    has_food = @gut.load(at) > 0
    if pushed_into.has(at) {
      @pokes.push(at)
    } else if @waves.poke(edit @gut, at) is some(to) {
      if has_food { pushed_into.push(to) }
    } else {
      @looks[at].flinch()
    }
  }

  not pushed_into.is_empty()
}

fn Colony.beat(edit self) {
  @waves.beat(edit @gut)
  for at, edit look in @looks { look.hungrier_side = canal.hungrier_side(@gut.chambers, at) }
  for stall in @waves.last.stalls {
    @looks[stall.from].stall = 1
    @looks[stall.to].jolt = 1
  }

  for meal in copy @waves.last.meals { @nourish(meal) }
  if anatomy.is_ready_to_grow(@gut) { @grow() }
}

fn Colony.nourish(edit self, meal: Morsel) {
  at = meal.chamber
  @looks[at].eat(meal.flavor)
  if plan[at].role != :bud { return }
  meals_since_release = @gut.digested[at] % meals_per_medusa
  @looks[at].ripeness = F32(meals_since_release) / (meals_per_medusa - 1)
  if meals_since_release == 0 { @medusae.push(Medusa(@joints[at], meal)) }
}

fn Colony.grow(edit self) {
  at = @joints.size
  anatomy.grow(edit @gut)
  if plan[at].role == :mouth { @tentacles.push(Tentacle(at, @joints[at - 1].at)) }
  @joints.push(Joint {})
  @looks.push(Look {})
}

// The colony goes as fast as its bells are fed, and nowhere while it's held. Where pinches pull
// apart, the last one has its way.
fn Colony.swim(edit self, pinches: [Pinch], sea: Sea, seconds: F32) {
  speed = if pinches.is_empty() { mix(0.3, 2.4, @bell_vigor()) } else { 0 }
  @stem.relax(seconds)
  @stem.swim(sea, @stem_chambers().size, speed * seconds)
  for pinch in pinches {
    if plan[pinch.chamber].place is :stem(rank) { @stem.pull(rank, pinch.at) }
  }

  pose.follow(edit @joints, @stem.points, sea, seconds)
}

// The stem's chambers, in order from the float.
pub fn Colony.stem_chambers(self) -> List<Int> {
  List.filled_by(@joints.size, at => at).filter(at => plan[at].place is :stem(_))
}

// The chamber that a finger here would pinch.
pub fn Colony.chamber_under(self, finger: Vec2) -> Size? {
  nearest = @stem_chambers().min_by(at => (@joints[at].at - finger).length())
    else panic("a colony has a stem")
  if (@joints[nearest].at - finger).length() < pinching_distance { nearest } else { none }
}

// The chambers of all the bodies that have this role.
pub fn Colony.members(self, role: Role) -> List<Int> {
  List.filled_by(@joints.size, at => at).filter(at => plan[at].role == role)
}

// A point inside the body that has this chamber.
pub fn Colony.body_at(self, chamber: Size) -> Vec2 {
  joint = @joints[chamber]
  joint.at + joint.heading * (if plan[chamber].role == :float { -3 } else { 3 })
}

pub fn Colony.bell_vigor(self) -> F32 {
  bells = @members(:bell)
  bells.sum(at => @looks[at].vigor) / F32(bells.size)
}

pub fn Colony.seen_morsels(self, sea: Sea) -> List<Seen> { @morsels.seen(@gut, @joints, sea.time) }

// The medusa that this very meal let go, for as long as it lives.
pub fn Colony.medusa_from(self, meal: Morsel) -> Medusa? {
  @medusae.first_where(medusa => medusa.meal == meal.id)
}

// Makes a mouth gape for the food that's coming.
pub fn Colony.tempt(edit self, mouth: Size) { @looks[mouth].is_tempted = true }

// Returns whether the food went down.
pub fn Colony.swallow(edit self, mouth: Size, flavor: Flavor) -> Bool {
  @gut.swallow(mouth, flavor)
}
