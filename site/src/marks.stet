// Threads and points of light, which any part of the world can add to the picture.
import gpu
import graphics { RenderPass }
import shading { Quad, Rgb, Vec2, smoothstep }
import ./sea { Sea }
import ./shapes { distance_to_stroke, hump, line }

data Thread { from: Vec2, to: Vec2, width: F32, color: Rgb }
data Spark { at: Vec2, radius: F32, color: Rgb }

pub type Marks { threads: List<Thread> = [], sparks: List<Spark> = [] }

pub fn Marks.new() -> Marks { Marks {} }

pub fn Marks.thread(edit self, from: Vec2, to: Vec2, width: F32, color: Rgb) {
  @threads.push(Thread { from, to, width, color })
}

pub fn Marks.spark(edit self, at: Vec2, radius: F32, color: Rgb) {
  @sparks.push(Spark { at, radius, color })
}

// Threads keep the brighter light and don't add theirs, so that their joints don't show. That's
// why marks go first in their pass.
pub fn Marks.draw(self, edit pass: RenderPass, sea: Sea) {
  pass.draw_quads(
    gpu.Buffer.of(@threads),
    :max,
    thread => Quad.stroke(thread.from, thread.to, max(thread.width, sea.pixel) * 2.5),
    (pixel, thread) => {
      distance = distance_to_stroke(pixel.position_2d(), thread.from, thread.to)
      thread.color.opaque() * line(distance, thread.width, sea.pixel)
    },
  )

  pass.draw_quads(
    gpu.Buffer.of(@sparks),
    :add,
    spark => Quad.square(spark.at, spark.radius * 4),
    (pixel, spark) => {
      radii = (pixel.position_2d() - spark.at).length() / spark.radius
      spark.color.with_alpha(hump(radii, 0.75) + smoothstep(4, 0, radii).powi(3) * 0.1)
    },
  )
}
