// The page. It passes touches to the world, steps it at a steady pace, and draws each frame.
import browser
import gpu
import graphics
import shading { Vec2, vec2 }
import widgets/shortcuts { Command, Listener }
import ./gut { Flavor }
import ./pace { step_seconds }
import ./picture
import ./placard { Placard, TourLabel, TripBadge }
import ./report { Report }
import ./sea
import ./trail
import ./world { World }

// A hidden tab gets no frames, and the world doesn't try to catch up on more than this.
const longest_frame_seconds = 0.25

type Shortcut = feed | pinch

const commands: List<Command<Shortcut>> = [
  Command { id: Shortcut.feed, label: "Feed a mouth", keys: "f" },
  Command { id: Shortcut.pinch, label: "Pinch the neck, or let go", keys: "p" },
]

var screen: HTMLCanvasElement? = none
var has_gpu: Bool? = none
var tank: World? = none
var food = Flavor.krill
var listener = Listener()

// A browser may take its GPU away, as after a long sleep, and then have none for a while.
task find_gpu {
  loop {
    @has_gpu = await gpu.start()
    if @has_gpu == true {
      await gpu.lost()
      @has_gpu = none
    }

    await sleep(2s)
  }
}

task play {
  run while @has_gpu == true and @screen is some(canvas)

  snow = sea.snow()
  var last_frame = await Window.next_frame(), unspent = step_seconds / 4.0
  loop {
    now = await Window.next_frame()
    unspent += min((now - last_frame) / 1000.0, longest_frame_seconds)
    last_frame = now
    graphics.resize_to_display(canvas, most_pixels: 2_500_000)

    var world = @tank.take() else World(canvas.width, canvas.height)
    world.resize(canvas.width, canvas.height)
    while unspent >= step_seconds {
      world.step()
      unspent -= step_seconds
    }

    picture.draw(canvas, world, snow)
    @tank = world
  }
}

// A button that's let go in another window is never reported.
task let_go {
  loop {
    await Window.wait_for(["blur"])
    if edit @tank is some(world) { world.lift_all() }
  }
}

fn place_of(event: PointerEvent) -> Vec2 {
  vec2(F32(event.x / max(event.width, 1.0)), F32(event.y / max(event.height, 1.0)))
}

fn press(event: PointerEvent) {
  if edit @tank is some(world) { world.press(event.id, place_of(event), @food) }
}

fn drag(event: PointerEvent) {
  if edit @tank is some(world) { world.drag(event.id, place_of(event)) }
}

fn lift(finger: Int) {
  if edit @tank is some(world) { world.lift(finger) }
}

fn cancel(finger: Int) {
  if edit @tank is some(world) { world.cancel(finger) }
}

fn press_key(event: KeyEvent) {
  shortcut = @listener.press(event, commands) else return
  if event.repeat { return }
  if edit @tank is some(world) {
    match shortcut {
      :feed => world.feed_next_mouth(@food)
      :pinch => world.toggle_neck_pinch()
    }
  }
}

view Page() {
  <main class="dark" on.keydown={press_key(event)} on.contextmenu={event.prevent_default()}>
    <canvas
      role="img"
      aria-label="A siphonophore, a long chain of glassy bodies, swimming in dark water."
      on.mount={@screen = element}
      on.pointerdown={press(event)}
      on.pointermove={drag(event)}
      on.pointerup={lift(event.id)}
      on.pointercancel={cancel(event.id)}
    ></canvas>
    if @tank is some(world) {
      if world.shown_label() is some(label) {
        <TourLabel label={label} uv={world.sea().to_window(label.at)}/>
      }
      for badge in trail.badges(world) {
        <TripBadge number={badge.number} uv={world.sea().to_window(badge.at)}/>
      }
      <Placard report={Report(world.colony)} cards={world.cards()} food={edit @food}/>
    }
    if @has_gpu == false { <p role="alert">"This page needs a browser with WebGPU."</p> }
  </main>
}
