import test_tabs { css }
import ./visit { Visit }

test "the water is deep blue, and darker below" with test_tabs {
  set_time_limit(480s)
  tab = Visit().tab
  (top, bottom) = (tab.color_at(css("canvas"), 20.0, 4.0), tab.color_at(css("canvas"), 20.0, 396.0))
  expect top.b > top.g > top.r
  expect top.b > bottom.b + 15 and bottom.b > 10
}

test "a flake of snow stands out from the water beside it" with test_tabs {
  set_time_limit(480s)
  visit = Visit()
  flakes = List.filled_by(1400, number => visit.twin.sea().flake(u32(number)))
  flake = flakes
      .filter(flake => 30 < flake.at.y < 44 and flake.at.x.abs() < 60)
      .max_by(flake => flake.light)
    else panic("there's no snow down there")
  beside = [vec2(1, 0), vec2(-2, 0), vec2(0, 2)].map(step => flake.at + step)
  water = beside.first_where(
    at => flakes.all(other => (other.at - at).length() > other.radius + 0.2)
  ) else panic("there's snow all around")
  expect visit.color(flake.at).b > visit.color(water).b + 15
}
