// Draws the canal. Soft blobs are added up into a field, and the canal's wall is where that field
// has a certain strength. So chambers, ducts and branches all flow into one another.
import gpu
import graphics { Fragment, RenderPass, Texture }
import shading { Quad, Rgb, Rgba, Vec2, exp, ln, mix, rgb, saturate, smoothstep, vec2 }
import ./anatomy { plan }
import ./colony { Colony }
import ./look { Look }
import ./morsels { Seen }
import ./sea { Sea }
import ./shapes { inside }

const calm = rgb(0.02, 0.5, 0.8)
const hungry = rgb(0.42, 0.07, 1.1)
const clenched = rgb(0.9, 2, 2.6)
const stalled = rgb(5, 0.35, 0.15)

// A blob that's alone has this strength at its wall, and is drawn this many times as far out.
const wall = 0.368
const reach = 2.4

data Blob { at: Vec2, heading: Vec2, length: F32, width: F32, color: Rgb }

// The field's alpha is its strength, and its colors are scaled by that.
pub fn draw_field(edit pass: RenderPass, colony: Colony, sea: Sea) {
  pass.draw_quads(
    gpu.Buffer.of(blobs(colony) + colony.seen_morsels(sea).map(bulge)),
    :sum,
    blob => Quad {
      center: blob.at,
      across: blob.heading * (blob.length * reach),
      down: blob.heading.perpendicular() * (blob.width * reach),
    },
    (pixel, blob) => blob.color.opaque() * exp(-((pixel.uv - 0.5) * (2 * reach)).length_squared()),
  )
}

fn blobs(colony: Colony) -> List<Blob> {
  var all = List<Blob>()
  for at, joint in colony.joints {
    look = colony.looks[at]
    size = joint.growth * (if plan[at].place is :stem(_) { 1.15 } else { 0.8 })
    width = size * mix(1, 0.36, look.tension)
    all.push(Blob {
      at: joint.at,
      heading: joint.heading,
      length: size,
      width,
      color: wall_color(look),
    })

    parent = plan[at].parent else continue
    from = colony.joints[parent].at
    all.push(Blob {
      at: joint.at.mix(from, 0.5),
      heading: joint.heading,
      length: (joint.at - from).length() * 0.4,
      width: size * 0.24,
      color: wall_color(look).mix(wall_color(colony.looks[parent]), 0.5),
    })
  }

  all
}

// A morsel stretches the wall around it, and lights it from within.
fn bulge(morsel: Seen) -> Blob {
  Blob { at: morsel.at, heading: vec2(1, 0), length: 1, width: 1, color: morsel.color * 1.5 }
}

fn wall_color(look: Look) -> Rgb {
  calm
    .mix(hungry, smoothstep(0.35, 0.85, look.signal))
    .mix(clenched, look.tension * 0.7)
    .mix(stalled, look.stall)
}

// The canal is clear, so it's brightest at its edges, where the eye looks through the most wall.
pub fn wall_at(pixel: Fragment, field: Texture) -> Rgba {
  here = field.sample(pixel.uv)
  strength = max(here.a, 1e-4)

  // This is 1 at the wall, and changes more evenly than the strength does.
  outward = ln(strength) / ln(wall)
  cover =
    inside(outward - 1, pixel.width_of(_ => outward) * 0.8 + 1e-3) * smoothstep(0.01, 0.1, strength)
  rim = saturate(outward)
  (here.rgb() / strength).with_alpha(cover * (0.12 + rim * rim * rim * 0.9))
}
