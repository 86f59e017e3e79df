// The colony stays in sight, whatever the size and shape of the window.
import shading { vec2 }
import ./tank { hold, over, pinched, run, stem_at }
import ./world { World, without_head_start }

type Percent = u8 where it <= 100

fn is_in_window(world: World, chamber: Int) -> Bool {
  (over(world, chamber) - 0.5).max_abs_component() < 0.5
}

test "the stem stays in sight on a wall of three screens" {
  var world = World(5760, 1080)
  for _ in 0..60 {
    run(edit world, 1.0)
    expect world.colony.stem_chambers().all(at => is_in_window(world, at))
  }
}

test "a neck that the keyboard holds stays in sight when the screen is turned" {
  var world = World(1920, 1080)
  world.toggle_neck_pinch()
  world.resize(1080, 1920)
  run(edit world, 1.0)
  expect is_in_window(world, pinched(world)[0])
}

test "every chamber stays in a window of any shape, on every lap" {
  set_time_limit(600s)
  long_side = each(1080, 1440, 1920, 2560, 3840, 5760, 20000)
  (width, height) = each((long_side, 1080), (1080, long_side))
  var world = World(width, height)
  for _ in 0..1800 {
    run(edit world, 1.0)
    for at in 0..world.colony.joints.size { expect is_in_window(world, at) }
  }
}

test "a held chamber keeps its place in the window, however the window changes" (
  rank: Percent,
  sizes: List<(u16, u16)>,
) {
  var world = without_head_start()
  held = stem_at(world, rank % 46)
  hold(edit world, held)
  finger = over(world, held)
  for (width, height) in sizes {
    world.resize(width, height)
    world.step()
    expect (over(world, held) - finger).length() < 0.001
  }
}

type Act =
  | press(Bool, Percent, Percent)
  | grab(Bool, Percent)
  | drag(Bool, Percent, Percent)
  | lift(Bool)
  | resize(u16, u16)

test "no touches or window sizes can throw the colony to infinity" (acts: List<Act>) {
  var world = without_head_start()
  for act in acts {
    match act {
      :press(is_left, x, y) => world.press(Int(is_left), vec2(F32(x), F32(y)) / 100, :krill)
      :grab(is_left, rank) => hold(edit world, stem_at(world, rank % 46), finger: Int(is_left))
      :drag(is_left, x, y) => world.drag(Int(is_left), vec2(F32(x), F32(y)) / 100)
      :lift(is_left) => world.lift(Int(is_left))
      :resize(width, height) => world.resize(width, height)
    }

    world.step()
    expect world.colony.joints.all(joint => joint.at.is_finite() and joint.heading.is_finite())
  }
}
