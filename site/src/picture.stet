// Puts one frame together from the water, the things that shine, and their glow.
import browser
import gpu
import graphics { Frame }
import shading { black, transparent }
import ./bodies
import ./glow
import ./marks { Marks }
import ./signs
import ./trail
import ./tube
import ./world { World }

pub fn draw(canvas: HTMLCanvasElement, world: World, snow: gpu.Buffer<u32>) {
  var frame = Frame.new(canvas)
  sea = world.sea()

  // The water is soft and costly, so it's drawn small.
  water = frame.render_to_texture(
    frame.width.ceil_div(3),
    frame.height.ceil_div(3),
    transparent,
    (edit pass) => sea.draw_water(edit pass),
  )
  field = frame.render_to_texture(frame.width, frame.height, transparent, (edit pass) => {
    pass.camera = sea.camera()
    tube.draw_field(edit pass, world.colony, sea)
  })

  lights = frame.render_to_texture(frame.width, frame.height, transparent, (edit pass) => {
    pass.camera = sea.camera()
    marks_of(world).draw(edit pass, sea)
    pass.fill_with_alpha(:add, pixel => tube.wall_at(pixel, field))
    bodies.draw(edit pass, bodies.of(world.colony, sea), sea)
  })

  halo = glow.around(edit frame, lights, sea.size)

  frame.render_to_screen(black, (edit pass) => {
    pass.fill(pixel => {
      light = water.sample(pixel.uv) + lights.sample(pixel.uv) + halo.sample(pixel.uv)
      glow.expose(light.rgb(), pixel)
    })

    sea.draw_snow(edit pass, snow, halo)
  })
}

fn marks_of(world: World) -> Marks {
  (colony, sea) = (world.colony, world.sea())
  var marks = Marks()
  for tentacle in colony.tentacles {
    tentacle.mark(edit marks, colony.looks[tentacle.mouth].signal, sea)
  }

  for morsel in colony.seen_morsels(sea) { marks.spark(morsel.at, 0.44, morsel.color * 12) }
  for medusa in colony.medusae { medusa.mark(edit marks) }
  signs.mark(edit marks, colony)
  for prey in world.plankton.prey { prey.mark(edit marks) }
  trail.mark(edit marks, world)
  world.fingers.mark(edit marks, colony)
  if world.shown_label() is some(label) { label.mark(edit marks) }
  marks
}
