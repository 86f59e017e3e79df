// Threads and points of light, which any part of the world can add to the picture.
import gpu
import graphics { RenderPass }
import shading { Quad, Rgb, Rgba, Vec2, smoothstep }
import ./sea { Sea }
import ./shapes { distance_to_stroke, hump, line }

data Thread { from: Vec2, to: Vec2, width: F32, color: Rgb }
data Circle { at: Vec2, radius: F32, color: Rgb }

pub type Marks { threads: List<Thread> = [], sparks: List<Circle> = [], rings: List<Circle> = [] }

pub fn Marks.new() -> Marks { Marks {} }

pub fn Marks.thread(edit self, from: Vec2, to: Vec2, width: F32, color: Rgb) {
  @threads.push(Thread { from, to, width, color })
}

pub fn Marks.spark(edit self, at: Vec2, radius: F32, color: Rgb) {
  @sparks.push(Circle { at, radius, color })
}

pub fn Marks.ring(edit self, at: Vec2, radius: F32, color: Rgb) {
  @rings.push(Circle { at, radius, color })
}

// Threads keep the brighter light and don't add theirs, so that their joints don't show. That's
// why marks go first in their pass.
pub fn Marks.draw(self, edit pass: RenderPass, sea: Sea) {
  pass.draw_quads(
    gpu.Buffer.of(@threads),
    :max,
    thread => Quad.stroke(thread.from, thread.to, max(thread.width, sea.pixel) * 2.5),
    (pixel, thread) => thread_at(pixel.position_2d(), thread, sea.pixel),
  )
  pass.draw_quads(
    gpu.Buffer.of(@sparks),
    :add,
    spark => Quad.square(spark.at, spark.radius * 4),
    (pixel, spark) => spark_at(pixel.position_2d(), spark),
  )
  pass.draw_quads(
    gpu.Buffer.of(@rings),
    :add,
    ring => Quad.square(ring.at, ring.radius + 1),
    (pixel, ring) => ring_at(pixel.position_2d(), ring, sea.pixel),
  )
}

fn thread_at(at: Vec2, thread: Thread, pixel: F32) -> Rgba {
  thread.color.opaque() * line(distance_to_stroke(at, thread.from, thread.to), thread.width, pixel)
}

fn spark_at(at: Vec2, spark: Circle) -> Rgba {
  radii = (at - spark.at).length() / spark.radius
  spark.color.with_alpha(hump(radii, 0.75) + smoothstep(4, 0, radii).powi(3) * 0.06)
}

fn ring_at(at: Vec2, ring: Circle, pixel: F32) -> Rgba {
  ring.color.with_alpha(line((at - ring.at).length() - ring.radius, 0.13, pixel))
}
