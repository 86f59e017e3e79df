test "the stem stays in the tank and keeps its spacing, on every lap" {
  (width, height) = each((1600, 900), (390, 800), (800, 800), (2560, 720))
  sea = Sea(width, height, 0.0)
  var stem = Stem()
  for _ in 0..1000 {
    stem.swim(sea, 64, 4)
    for rank, point in stem.points {
      expect (sea.to_window(point) - 0.5).max_abs_component() < 0.47
      if rank > 0 { expect 2.5 < (point - stem.points[rank - 1]).length() < 4.5 }
    }
  }
}
