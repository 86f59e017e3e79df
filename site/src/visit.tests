// Helps the page's tests to find things in the picture. The world has no chance in it, so a twin
// that's stepped as often as the page's knows where everything should be.
import shading { Vec2 }
import test_tabs { BrowserTab, TestColor, css, open_blank_tab, wait }
import ./world { World }

const width = 800
const height = 500
const frames_per_second = 5

pub type Visit { pub tab: BrowserTab, pub twin: World }

pub fn Visit.new() -> Visit {
  tab = open_blank_tab()
  tab.add_gpu()
  tab.resize(width, height)
  tab.set_frame_rate(frames_per_second)
  tab.visit("/")
  wait(1s / frames_per_second)
  var visit = Visit { tab, twin: World(width, height) }
  visit.next_frame()
  visit
}

pub fn Visit.next_frame(edit self) {
  wait(1s / frames_per_second)
  for _ in 0..60 / frames_per_second { @twin.step() }
}

// Only the last frame is drawn, since a test's GPU is slow.
pub fn Visit.watch(edit self, seconds: Int) {
  @tab.set_gpu_drawing(false)
  for _ in 1..seconds * frames_per_second { @next_frame() }
  @tab.set_gpu_drawing(true)
  @next_frame()
}

fn Visit.on_screen(self, at: Vec2) -> (F64, F64) {
  uv = @twin.sea().to_window(at).to_f64()
  (uv.x * width, uv.y * height)
}

pub fn Visit.color(self, at: Vec2) -> TestColor {
  (x, y) = @on_screen(at)
  @tab.color_at(css("canvas"), x, y)
}

// The color at some distance beyond a chamber, where its body is.
pub fn Visit.color_beyond(self, chamber: Int, distance: F32) -> TestColor {
  joint = @twin.colony.joints[chamber]
  @color(joint.at + joint.heading * distance)
}
