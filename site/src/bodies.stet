// Draws each of the colony's bodies on its chamber.
import gpu
import graphics { RenderPass }
import shading { direction, random }
import ./anatomy { plan }
import ./colony { Colony }
import ./figure { Figure, stroke }
import ./sea { Sea }

pub fn draw(edit pass: RenderPass, figures: [Figure], sea: Sea) {
  pass.draw_quads(
    gpu.Buffer.of(figures),
    :add,
    figure => figure.quad(),
    (pixel, figure) => figure.light_at(pixel, sea).opaque(),
  )
}

pub fn of(colony: Colony, sea: Sea) -> List<Figure> {
  var all = colony.medusae.map(medusa => medusa.figure())
  for at, joint in colony.joints {
    role = plan[at].role else continue
    figure = Figure {
      role,
      at: joint.at,
      heading: joint.heading,
      size: size_of(at) * joint.growth,
      look: colony.looks[at],
    }

    match role {
      :float => all.push(Figure { ..figure, heading: -joint.heading })
      :bell => all.push(Figure {
        ..figure,
        motion: stroke(sea.time * 3.6 - F32(at) * 0.3) * figure.look.vigor,
      })
      :shield => all.append(fan(figure, joint.lean))
      :mouth => all.push(Figure { ..figure, motion: figure.look.gape })
      :bud => all.push(Figure { ..figure, size: figure.size * (1 + figure.look.swelling * 0.4) })
    }
  }

  all
}

// New bells form behind the float, so the nearest to it are the smallest.
fn size_of(at: Size) -> F32 {
  match plan[at].place {
    :branch(:bell, :left | :right) => min(5.8 + F32(at) * 0.28, 9.4)
    :branch(:bell, _) => 6
    :branch(:shield, _) => 8.5 + random(at) * 2.5
    :branch(:bud, _) => 4.2
    else => 6
  }
}

// A shield has three leaves, which are swept back toward the tail.
fn fan(shield: Figure, lean: F32) -> List<Figure> {
  List.filled_by(3, k => Figure {
    ..shield,
    heading: shield.heading.rotate(direction(lean * (0.3 - F32(k) * 0.42))),
    size: shield.size * (if k == 1 { 1 } else { 0.76 }),
    curl: lean * -0.2,
  })
}
