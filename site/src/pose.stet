// Where each chamber is, given the line of the stem.
import shading { Vec2, direction, mix, random, sin, vec2 }
import ./anatomy { Side, plan }
import ./body { Role }
import ./sea { Sea }

// `heading` points away from the float, and has a length of 1. `lean` goes from -1 to 1 as a branch
// swings from one side of the stem to the other, and `growth` from 0 to 1 as a new chamber swells.
pub data Joint { at: Vec2 = vec2(0, 0), heading: Vec2 = vec2(1, 0), lean: F32 = 0, growth: F32 = 0 }

// Where a mouth's lips are, if this is its chamber.
pub fn Joint.lips(self) -> Vec2 { @at + @heading * (4.5 * @growth) }

// The distance between a branch's chambers, and its angle from the stem.
table spread_of(role: Role) -> (F32, F32) {
  :bell   => (2.7, 1.1)
  :mouth  => (3.0, 1.35)
  :shield => (2.7, 1.0)
  :bud    => (2.5, 1.2)
  :float  => (0.0, 0.0)
}

// Parents come first in the list, so each joint is placed after the one that it hangs from.
pub fn follow(edit joints: [Joint], stem: [Vec2], sea: Sea, seconds: F32) {
  for at in 0..joints.size {
    var joint = joints[at]
    joint.growth = min(joint.growth + seconds * 0.4, 1)
    match (plan[at].parent, plan[at].place) {
      (none, _) => joint.lead(stem)
      (some(parent), :stem(rank)) => joint.lie_behind(joints[parent], stem[rank])
      (some(parent), :branch(role, side)) => {
        (length, angle) = spread_of(role)
        var turn = sin(sea.time * 0.9 - F32(at) * 0.21) * 0.09
        if plan[parent].place is :stem(_) {
          wanted = joint.wanted_lean(side, joints[parent].heading)
          joint.lean = mix(joint.lean, wanted, min(seconds * 0.6, 1))
          turn += joint.lean * (angle + random(at) * 0.15)
        }

        joint.branch_from(joints[parent], turn, length)
      }
    }

    joints[at] = joint
  }
}

fn Joint.lead(edit self, stem: [Vec2]) {
  (@at, @heading) = (stem[0], (stem[1] - stem[0]).normalize_or_zero())
}

fn Joint.lie_behind(edit self, parent: Joint, point: Vec2) {
  @heading = (point - parent.at).normalize() else parent.heading
  @at = parent.at.mix(point, @growth)
}

fn Joint.branch_from(edit self, parent: Joint, turn: F32, length: F32) {
  @heading = parent.heading.rotate(direction(turn))
  @at = parent.at + @heading * (length * @growth)
}

// A branch favors the side that it's already on, so that it doesn't flap on an upright stem.
fn Joint.wanted_lean(self, side: Side, stem_heading: Vec2) -> F32 {
  is_left = match side {
    :left => true
    :right => false
    :below => @lean * 0.55 + stem_heading.x > 0
    :above => @lean * 0.55 - stem_heading.x > 0
  }

  if is_left { 1 } else { -1 }
}
