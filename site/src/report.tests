import shading { vec2 }
import test_tabs { css }
import ./tank { brightness, is_dark, pixel, run, tank_at }
import ./visit { Visit, visit_at, when_faded }
import ./world { World }

test "the advice follows a pinch, the hunger after it, and a feast" {
  var world = World(1600, 1000)
  world.step()
  expect Report(world.colony).advice == :ordinary
  world.toggle_neck_pinch()
  run(edit world, 40.0)
  expect Report(world.colony).advice == :pinched
  world.toggle_neck_pinch()
  world.step()
  expect Report(world.colony).advice == :faded
  world.press(1, vec2(0.3, 0.5), :krill)
  world.press(2, vec2(0.55, 0.5), :krill)
  run(edit world, 40.0)
  expect Report(world.colony).advice == :plenty
}

test "after a long pinch with a full gut, there isn't plenty for all until no bell is dark" {
  set_time_limit(120s)
  var world = tank_at(20.0)
  world.toggle_neck_pinch()
  world.press(1, pixel(640, 405), :krill)
  run(edit world, 120.0)
  world.toggle_neck_pinch()
  world.lift(1)
  run(edit world, 1.0)
  expect brightness(world)[..10].all(is_dark)
  expect Report(world.colony).advice.words == when_faded

  var said = [Advice.faded].list()
  while brightness(world).any(is_dark) {
    advice = Report(world.colony).advice
    if said.last() != advice { said.push(advice) }
    world.step()
  }

  expect said == [:faded, :ordinary] and Report(world.colony).advice == :plenty
}

test "the advice says that the bells have faded while they're black, though the gut is full"
    with test_tabs {
  set_time_limit(960s)
  var visit = visit_at(20.0)
  visit.press_p()
  visit.press(visit.pixel(640, 405))
  visit.skip(120.0)
  visit.press_p()
  visit.lift()
  visit.watch(1)
  faded = visit.color_beyond(visit.best_fed_bell(), 4.2)
  expect max(faded.r, faded.g) < 100
  expect visit.tab.is_visible(when_faded)
}

test "the tally counts what's been swallowed, what's in the gut and what's been digested"
    with test_tabs {
  set_time_limit(480s)
  var visit = Visit()
  visit.watch(8)
  gut = visit.twin.colony.gut
  (in_gut, digested) = (gut.morsels.size, gut.digested.sum())
  expect 0 < in_gut < digested
  expect visit.tab.texts(css("dt")) == ["swallowed", "in the gut", "digested"]
  expect visit.tally() == ["{in_gut + digested}", "{in_gut}", "{digested}"]
}

test "the tally has a comma once a thousand have been swallowed" with test_tabs {
  set_time_limit(3840s)
  expect visit_at(450.0).tally() == ["1,003", "31", "972"]
}
