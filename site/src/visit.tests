// The kit for any test of the page. The world has no chance in it, so a twin that gets the same
// steps, touches and keys as the page's knows where everything should be.
//
// Every test that makes a Visit needs its own `set_time_limit(480s)`, or more if it's long. On a
// software GPU even a short visit comes close to the usual limit of 30 s, and Stet takes a limit
// only as a literal in the test itself, so it can't be set here.
import shading { Vec2, vec2 }
import test_tabs { BrowserTab, TestColor, css, open_blank_tab, wait }
import ./bodies
import ./colony { Colony }
import ./gut { Flavor }
import ./tank
import ./world { World }

// The tests keep their own copy of the advice, so that a slip in its wording is caught.
pub const ordinary_advice = "Tap the water to drop food. Hold the stem to pinch it shut."
pub const when_pinched = "Pinched shut. No food gets past your finger until you let go."
pub const when_faded = "Its bells have faded. Tap the water by a red mouth to feed it."

// Places are in the tank's own units, with (0, 0) in the middle.
pub type Visit {
  pub tab: BrowserTab,
  pub twin: World,
  width: Int,
  height: Int,
  frames_per_second: Int,
  food: Flavor = :krill,
}

// Opening the page, and letting time pass.

// The page at its first frame.
pub fn Visit.new(width: Int = 800, height: Int = 500, frames_per_second: Int = 5) -> Visit {
  tab = open_blank_tab()
  tab.add_gpu()
  tab.resize(width, height)
  tab.set_frame_rate(frames_per_second)
  tab.visit("/")
  var visit = Visit { tab, twin: World(width, height), width, height, frames_per_second }
  visit.next_frame()
  visit
}

// The page this long after the colony appears. Unless it's given a size, it's the tank of 1600 by
// 900 at half the size, which is quicker to draw.
pub fn visit_at(
  seconds: F64,
  width: Int = 800,
  height: Int = 450,
  frames_per_second: Int = 5,
) -> Visit {
  var visit = Visit(width, height, frames_per_second)
  visit.skip(seconds - 1.0 / F64(frames_per_second))
  visit
}

pub fn Visit.next_frame(edit self) {
  wait(1s / @frames_per_second)
  for _ in 0..60 / @frames_per_second { @twin.step() }
}

pub fn Visit.draw_frame(edit self) {
  @tab.set_gpu_drawing(true)
  @next_frame()
}

// A chamber squeezes four times a second, so it takes more frames to look between two beats.
pub fn Visit.look_closely(edit self) {
  @frames_per_second = 20
  @tab.set_frame_rate(20)
}

// Lets time go by, and draws nothing.
pub fn Visit.skip(edit self, seconds: F64) {
  @tab.set_gpu_drawing(false)
  frames = (seconds * F64(@frames_per_second)).round().to_int() else panic("that's no time")
  for _ in 0..frames { @next_frame() }
}

// Only the last frame is drawn, since a test's GPU is slow.
pub fn Visit.watch(edit self, seconds: Int) {
  @tab.set_gpu_drawing(false)
  for _ in 1..seconds * @frames_per_second { @next_frame() }
  @draw_frame()
}

// Draws the frame after the one in which something comes true.
pub fn Visit.watch_until(edit self, has_happened: fn(Colony) -> Bool) {
  @tab.set_gpu_drawing(false)
  for _ in 0..90 * @frames_per_second {
    if has_happened(@twin.colony) { break }
    @next_frame()
  }

  expect has_happened(@twin.colony)
  @draw_frame()
}

// Places.

pub fn Visit.place_of(self, chamber: Int) -> Vec2 { @twin.colony.joints[chamber].at }

pub fn Visit.neck(self) -> Vec2 { @place_of(tank.neck(@twin)) }

// The place that has this pixel in a window of 1600 by 900.
pub fn Visit.pixel(self, x: Int, y: Int) -> Vec2 { @twin.sea().from_window(tank.pixel(x, y)) }

pub fn Visit.on_screen(self, at: Vec2) -> (F64, F64) {
  uv = @twin.sea().to_window(at).to_f64()
  (uv.x * F64(@width), uv.y * F64(@height))
}

// Touches, keys and buttons, which go to both the page and the twin.

pub fn Visit.press(edit self, at: Vec2, finger: Int = 1) {
  (x, y) = @on_screen(at)
  @tab.finger_down(css("canvas"), x, y, finger: finger)
  @twin.press(finger, @twin.sea().to_window(at), @food)
}

pub fn Visit.drag(edit self, at: Vec2, finger: Int = 1) {
  (x, y) = @on_screen(at)
  @tab.finger_move(css("canvas"), x, y, finger: finger)
  @twin.drag(finger, @twin.sea().to_window(at))
}

pub fn Visit.lift(edit self, finger: Int = 1) {
  @tab.finger_up(finger: finger)
  @twin.lift(finger)
}

pub fn Visit.tap(edit self, at: Vec2) {
  @press(at)
  @lift()
}

pub fn Visit.press_f(edit self) {
  @tab.press("f")
  @twin.feed_next_mouth(@food)
}

pub fn Visit.press_p(edit self) {
  @tab.press("p")
  @twin.toggle_neck_pinch()
}

pub fn Visit.choose(edit self, food: Flavor) {
  @tab.click(match food {
    :copepod => "Copepods"
    :krill => "Krill"
    :firefly => "Sea fireflies"
  })

  @food = food
}

// Reading the words.

pub fn Visit.tally(self) -> List<Text> { @tab.texts(css("dd")) }

// A card's number, food, count and saying.
pub fn Visit.card(self, number: Int) -> List<Text> { @tab.texts(css("li.trip-{number} *")) }

// Reading the picture.

pub fn glows(color: TestColor, flavor: Flavor) -> Bool {
  match flavor {
    :copepod => color.r > 200 and color.r >= color.g > color.b
    :krill => color.r > 200 and color.r >= color.b > color.g
    :firefly => color.g > 200 and color.g >= color.b > color.r
  }
}

pub fn Visit.color(self, at: Vec2) -> TestColor {
  (x, y) = @on_screen(at)
  @tab.color_at(css("canvas"), x, y)
}

// The color at some distance beyond a chamber, where its body is.
pub fn Visit.color_beyond(self, chamber: Int, distance: F32) -> TestColor {
  joint = @twin.colony.joints[chamber]
  @color(joint.at + joint.heading * distance)
}

pub fn Visit.color_beside(self, chamber: Int, distance: F32) -> TestColor {
  joint = @twin.colony.joints[chamber]
  @color(joint.at + joint.heading.perpendicular() * distance)
}

// A morsel outshines whatever is drawn near it.
pub fn Visit.farthest_from_morsels(self, places: [Vec2]) -> Vec2 {
  seen = @twin.colony.seen_morsels(@twin.sea())
  places.max_by(at => seen.map(morsel => (morsel.at - at).length()).min() else 0)
    else panic("there are no places")
}

// The brightest of the five largest bells.
pub fn Visit.best_fed_bell(self) -> Int {
  colony = @twin.colony
  colony.members(:bell)[5..10].max_by(at => -(colony.gut.chambers[at].body?.hunger else 0))
    else panic("there are no bells")
}

// A leaf is nearly clear, and shimmers, but it has a lamp at the end of its midrib.
pub fn Visit.last_leaf_lamp(self) -> Vec2 {
  figures = bodies.of(@twin.colony, @twin.sea())
  leaf = figures.last_where(figure => figure.role == :shield) else panic("there are no shields")
  leaf.at + vec2(0.8, leaf.curl * 0.64).rotate(leaf.heading) * leaf.size
}
