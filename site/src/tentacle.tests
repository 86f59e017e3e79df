test "a tentacle starts at the lips, and hangs down even from a mouth that points up" {
  mouth = Joint { at: vec2(10, -20), heading: vec2(0.6, -0.8), growth: 1 }
  var tentacle = Tentacle(0, mouth.at)
  for tick in 0..1200 {
    tentacle.drift(mouth, Sea(160, 100, F64(tick) / 60.0), 1.0 / 60.0)
  }

  expect (tentacle.points[0] - vec2(12.7, -23.6)).length() < 0.01
  expect tentacle.points[links].y > -8
}
