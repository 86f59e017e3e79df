import random
import ./gut { Flavor }
import ./tank { anywhere, hold, run }

// A panic in a step or a frame would stop the exhibit, so this runs their guards as it grows.
test "every morsel has a place in the picture, through ten minutes of rough handling" {
  set_time_limit(600s)
  var rng = random.new(each(1, 2, 3)), world = World(1600, 1000)
  for _ in 0..3000 {
    (finger, uv) = (rng.below(5), anywhere(edit rng))
    chamber = rng.below(world.colony.joints.size)
    match rng.below(40) {
      0 => world.resize(rng.below(4000), rng.below(4000))
      1 => world.toggle_neck_pinch()
      2..=3 => world.lift_all()
      4..=6 => world.feed_next_mouth(:krill)
      7..=12 => world.press(finger, uv, Flavor.all[finger % 3])
      13..=16 => hold(edit world, chamber, finger)
      17..=26 => world.drag(finger, uv)
      else => world.lift(finger)
    }

    run(edit world, 0.2)
    _ = (
      marks_of(world),
      bodies.of(world.colony, world.sea()),
      world.cards().map(card => card.words()),
    )
    seen = world.colony.seen_morsels(world.sea())
    expect seen.size == world.colony.gut.morsels.size and seen.all(morsel => morsel.at.is_finite())
  }

  expect world.colony.joints.size == 146
}
