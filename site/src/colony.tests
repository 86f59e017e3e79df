import ./tank { middle, run }
import ./world { World }

test "the colony grows a chamber for every fourteen meals, and its new mouths fish too" {
  set_time_limit(120s)
  var world = World(1600, 1000)
  run(edit world, 120.0)
  gut = world.colony.gut
  expect gut.digested.sum() > 140 and gut.chambers.size == 101 + gut.digested.sum() / 14

  run(edit world, 300.0)
  expect world.colony.joints.size == 146
  expect world.colony.tentacles.map(tentacle => Int(tentacle.mouth)) == world.colony.members(:mouth)
}

test "a bud lets a medusa go at every second meal, and a feast brings many more of them" {
  var fed = World(1600, 1000), alone = World(1600, 1000)
  fed.press(1, middle, :firefly)
  run(edit fed, 38.0)
  run(edit alone, 38.0)
  expect fed.colony.medusae.size
    == fed.colony.members(:bud).sum(at => fed.colony.gut.digested[at] / 2)
  expect fed.colony.medusae.size >= alone.colony.medusae.size + 3
}
