fn count_of(gut: Gut, role: Role) -> Int {
  gut.chambers.count(chamber => chamber.body?.role == role)
}

test "a young colony has a float, fifteen bells, five mouths, ten shields and five buds" {
  expect Role.all.map(role => count_of(young_gut(), role)) == [1, 15, 5, 10, 5]
}

test "a colony stops growing at eight mouths" {
  var gut = young_gut()
  for _ in 0..500 { grow(edit gut) }
  expect count_of(gut, :mouth) == 8
}

test "the stem is one unbroken chain, and only the float has anything growing from it" {
  for at in 1..plan.size {
    parent = plan[at].parent else panic("only the float has no parent")
    expect parent < at
    expect parent == 0 or plan[parent].role is none
    if plan[at].place is :stem(rank) { expect plan[parent].place == :stem(rank - 1) }
  }
}
