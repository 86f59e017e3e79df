import ./sea { Sea }

test "each label points at a body of its own kind, with a pause after it" {
  colony = Colony(Sea(160, 100, 0.0))
  for number, (name, role) in [
    ("Mouth", Role.mouth),
    ("Swimming bell", Role.bell),
    ("Bud", Role.bud),
    ("Shield", Role.shield),
    ("Float", Role.float),
  ] {
    tag = tag_at(colony, F64(number) * 14.0 + 4.0) else panic("there's no label")
    expect tag.stop.name == name
    expect colony.members(role).any(at => (colony.joints[at].at - tag.subject).length() < 3.1)
    expect tag_at(colony, F64(number) * 14.0 + 10.0) is none
  }
}
