import test_tabs { BrowserTab, css, open_blank_tab, open_tab, wait }

with test_tabs

const width = 640
const height = 400

fn open_tank() -> BrowserTab {
  tab = open_blank_tab()
  tab.add_gpu()
  tab.resize(width, height)
  tab.visit("/")
  wait(50ms)
  tab
}

test "a browser with no GPU is told so" {
  expect open_tab("/").is_visible("This page needs a browser with WebGPU.")
}

test "the water is deep blue, and darker below" {
  tab = open_tank()
  (top, bottom) = (tab.color_at(css("canvas"), 20.0, 4.0), tab.color_at(css("canvas"), 20.0, 396.0))
  expect top.b > top.g > top.r
  expect top.b > bottom.b + 15 and bottom.b > 10
}
