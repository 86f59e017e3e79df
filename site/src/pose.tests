test "mouths hang below the stem and shields float above it, whichever way it runs" {
  step = vec2(F32(each(-3.5, 3.5)), 0)
  var joints = List.filled(plan.size, Joint {})
  follow(edit joints, List.filled_by(64, rank => step * F32(rank)), Sea(160, 100, 0.0), 10)
  for at, joint in joints {
    if plan[at].role == :mouth { expect joint.at.y > 7 }
    if plan[at].role == :shield { expect joint.at.y < -2 }
    if plan[at].place is :stem(rank) { expect joint.at == step * F32(rank) }
  }
}

test "branches keep their sides while an upright stem sways" {
  var joints = List.filled(plan.size, Joint {})
  follow(edit joints, List.filled_by(64, rank => vec2(1, 3) * F32(rank)), Sea(160, 100, 0.0), 10)
  before = joints.map(joint => joint.lean)
  follow(edit joints, List.filled_by(64, rank => vec2(-1, 3) * F32(rank)), Sea(160, 100, 0.0), 10)
  expect joints.map(joint => joint.lean) == before
}
