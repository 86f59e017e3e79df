// Helps the page's tests to find things in the picture. The world has no chance in it, so a twin
// that's stepped as often as the page's knows where everything should be.
import shading { Vec2, vec2 }
import test_tabs { BrowserTab, TestColor, css, open_blank_tab, wait }
import ./bodies
import ./colony { Colony }
import ./gut { Flavor }
import ./world { World }

pub type Visit {
  pub tab: BrowserTab,
  pub twin: World,
  width: Int,
  height: Int,
  frames_per_second: Int,
}

pub fn Visit.new(width: Int = 800, height: Int = 500, frames_per_second: Int = 5) -> Visit {
  tab = open_blank_tab()
  tab.add_gpu()
  tab.resize(width, height)
  tab.set_frame_rate(frames_per_second)
  tab.visit("/")
  var visit = Visit { tab, twin: World(width, height), width, height, frames_per_second }
  visit.next_frame()
  visit
}

pub fn Visit.next_frame(edit self) {
  wait(1s / @frames_per_second)
  for _ in 0..60 / @frames_per_second { @twin.step() }
}

// A chamber squeezes four times a second, so it takes more frames to look between two beats.
pub fn Visit.look_closely(edit self) {
  @frames_per_second = 20
  @tab.set_frame_rate(20)
}

// Lets time go by, and draws nothing.
pub fn Visit.skip(edit self, seconds: F64) {
  @tab.set_gpu_drawing(false)
  frames = (seconds * F64(@frames_per_second)).round().to_int() else panic("that's no time")
  for _ in 0..frames { @next_frame() }
}

// Only the last frame is drawn, since a test's GPU is slow.
pub fn Visit.watch(edit self, seconds: Int) {
  @tab.set_gpu_drawing(false)
  for _ in 1..seconds * @frames_per_second { @next_frame() }
  @tab.set_gpu_drawing(true)
  @next_frame()
}

// Draws the frame after the one in which something comes true.
pub fn Visit.watch_until(edit self, has_happened: fn(Colony) -> Bool) {
  @tab.set_gpu_drawing(false)
  for _ in 0..90 * @frames_per_second {
    if has_happened(@twin.colony) { break }
    @next_frame()
  }

  expect has_happened(@twin.colony)
  @tab.set_gpu_drawing(true)
  @next_frame()
}

pub fn Visit.on_screen(self, at: Vec2) -> (F64, F64) {
  uv = @twin.sea().to_window(at).to_f64()
  (uv.x * F64(@width), uv.y * F64(@height))
}

pub fn Visit.color(self, at: Vec2) -> TestColor {
  (x, y) = @on_screen(at)
  @tab.color_at(css("canvas"), x, y)
}

// The color at some distance beyond a chamber, where its body is.
pub fn Visit.color_beyond(self, chamber: Int, distance: F32) -> TestColor {
  joint = @twin.colony.joints[chamber]
  @color(joint.at + joint.heading * distance)
}

pub fn Visit.color_beside(self, chamber: Int, distance: F32) -> TestColor {
  joint = @twin.colony.joints[chamber]
  @color(joint.at + joint.heading.perpendicular() * distance)
}

// A morsel outshines whatever is drawn near it.
pub fn Visit.farthest_from_morsels(self, places: [Vec2]) -> Vec2 {
  seen = @twin.colony.seen_morsels(@twin.sea())
  places.max_by(at => seen.map(morsel => (morsel.at - at).length()).min() else 0)
    else panic("there are no places")
}

// The brightest of the five largest bells.
pub fn Visit.best_fed_bell(self) -> Int {
  colony = @twin.colony
  colony.members(:bell)[5..10].max_by(at => -(colony.gut.chambers[at].body?.hunger else 0))
    else panic("there are no bells")
}

// A leaf is nearly clear, and shimmers, but it has a lamp at the end of its midrib.
pub fn Visit.last_leaf_lamp(self) -> Vec2 {
  figures = bodies.of(@twin.colony, @twin.sea())
  leaf = figures.last_where(figure => figure.role == :shield) else panic("there are no shields")
  leaf.at + vec2(0.8, leaf.curl * 0.64).rotate(leaf.heading) * leaf.size
}

pub fn Visit.press(edit self, at: Vec2, flavor: Flavor = :krill, finger: Int = 1) {
  (x, y) = @on_screen(at)
  @tab.finger_down(css("canvas"), x, y, finger: finger)
  @twin.press(finger, @twin.sea().to_window(at), flavor)
}

pub fn Visit.drag(edit self, at: Vec2, finger: Int = 1) {
  (x, y) = @on_screen(at)
  @tab.finger_move(css("canvas"), x, y, finger: finger)
  @twin.drag(finger, @twin.sea().to_window(at))
}

pub fn Visit.lift(edit self, finger: Int = 1) {
  @tab.finger_up(finger: finger)
  @twin.lift(finger)
}

pub fn Visit.tap(edit self, at: Vec2, flavor: Flavor = :krill) {
  @press(at, flavor: flavor)
  @lift()
}

pub fn Visit.neck(self) -> Vec2 { @twin.colony.joints[@twin.colony.stem_chambers()[14]].at }
