// The little jellyfish that ripe buds let go. They wander about the tank, and then rise out of it.
import math { pi }
import shading { Vec2, direction, mix, random, sin, smoothstep }
import ./figure { Figure, stroke }
import ./gut { Morsel }
import ./look { Look, color_of }
import ./marks { Marks }
import ./pose { Joint }
import ./sea { Sea }

const life_seconds = 50
const threads = 6
const thread_links = 9

// `meal` is the id of the morsel that ripened it, and `course` is the angle that it sets out at.
pub type Medusa {
  pub readonly at: Vec2,
  pub readonly meal: Size,
  look: Look,
  course: F32,
  phase: F32,
  age: F32 = 0,
}

// A medusa has the color of the meal that ripened it.
pub fn Medusa.new(bud: Joint, meal: Morsel) -> Medusa {
  Medusa {
    at: bud.at + bud.heading * 2,
    meal: meal.id,
    look: Look { tint: color_of(meal.flavor) },
    course: (random(meal.id) * 2 - 1.5) * pi,
    phase: random(-meal.id) * 2 * pi,
  }
}

pub fn Medusa.is_gone(self) -> Bool { @age >= life_seconds }

pub fn Medusa.swim(edit self, sea: Sea, seconds: F32) {
  @age += seconds
  @at += (@heading() * (0.8 + @stroke(0) * 3.6) + sea.current(@at) * 0.4) * seconds
}

fn Medusa.heading(self) -> Vec2 {
  direction(mix(@course, -pi / 2, smoothstep(3, 28, @age)) + sin(@age * 0.5 + @phase) * 0.4)
}

fn Medusa.stroke(self, seconds_ago: F32) -> F32 { stroke((@age - seconds_ago) * 4.5 + @phase) }

fn Medusa.size(self) -> F32 { mix(1, 4, smoothstep(0, 4, @age)) }

fn Medusa.presence(self) -> F32 { smoothstep(0, 6, life_seconds - @age) }

pub fn Medusa.figure(self) -> Figure {
  look = Look { ..@look, vigor: @presence(), flash: smoothstep(2, 0, @age) }
  Figure {
    role: :bell,
    at: @at,
    heading: -@heading(),
    size: @size(),
    look,
    motion: @stroke(0) * 1.6 - 1,
  }
}

pub fn Medusa.mark(self, edit marks: Marks) {
  for thread in 0..threads {
    points = @thread_points(thread)
    for link in 0..thread_links {
      light = (1 - F32(link) / thread_links) * @presence() * 0.8
      marks.thread(points[link], points[link + 1], 0.045, @look.tint * light)
    }
  }
}

// Its threads hang from the rim, and each stroke runs down them as a ripple.
pub fn Medusa.thread_points(self, thread: Int) -> List<Vec2> {
  behind = -@heading() * @size()
  aside = F32(thread) / (threads - 1) - 0.5
  List.filled_by(thread_links + 1, link => {
    along = F32(link) / thread_links
    sway = sin(@age * 2 - along * 5 + aside * 9) * along * 0.2
    spread = aside * (0.8 + along * 0.5 - @stroke(along) * 0.3) + sway
    @at + behind * (1 + along * 1.9) + behind.perpendicular() * spread
  })
}
