// How trips show in the tank: rings on the marked prey, a trail, and a badge with the number.
import shading { Rgb, Vec2, rgb, sqrt, vec2 }
import ./colony { Colony }
import ./marks { Marks }
import ./sea { Sea }
import ./trip { Trip }
import ./world { World }

// These match .trip-1 and the rest in style.css, and are unlike any food's.
const colors = [rgb(0.8, 1, 0.08), rgb(0.06, 1, 0.8), rgb(1, 1, 1)]

// The room that a badge takes on a phone, where it's largest in the tank's units.
const badge_width = 5.4

// A badge shows a trip's number in the tank. It's at `at`, and is tied to the morsel, body or
// medusa at `wearer`.
pub data Badge { key number: Int, at: Vec2, wearer: Vec2 }

pub fn badges(world: World) -> List<Badge> {
  sea = world.sea()
  var all = List<Badge>()
  for (number, trip) in world.trips.numbered() {
    (wearer, offset) = wearer_of(trip, world.colony, sea) else continue
    all.push(Badge { number, at: place_for(wearer + offset, all, sea), wearer })
  }

  all
}

// Returns where the number's wearer is, and the way from there to its badge.
fn wearer_of(trip: Trip, colony: Colony, sea: Sea) -> (Vec2, Vec2)? {
  match trip.stage {
    :swimming | :got_away => none
    :in_gut(morsel) => {
      index = colony.gut.morsels.find(morsel) else panic("each step ends by following every trip")
      at = colony.seen_morsels(sea)[index].at

      // The stem circles the tank, so a badge that's toward the middle doesn't lie along it.
      (at, (at / sea.size / sea.size).normalize_or_zero() * -5.5)
    }
    :eaten(meal) => {
      if colony.medusa_from(meal) is some(medusa) { return (medusa.at, vec2(0, -4)) }
      at = colony.body_at(meal.chamber)
      (at, at - colony.joints[meal.chamber].at)
    }
  }
}

// A badge stays within the window. Morsels often travel together, so it slides toward the middle
// until it's clear of the others.
fn place_for(wanted: Vec2, others: [Badge], sea: Sea) -> Vec2 {
  edge = (sea.size - badge_width) * 0.5
  var at = wanted.max(-edge).min(edge)
  way: F32 = if at.x > 0 { -1 } else { 1 }
  for other in others.sorted_by(other => other.at.x * way) {
    if (other.at - at).length() >= badge_width { continue }
    at.x = other.at.x + way * sqrt(max(badge_width * badge_width - (other.at.y - at.y).powi(2), 0))
  }

  at
}

// A trail's rings are outside the canal's wall, so they hide nothing in it. Each number has its own
// size of ring, so that trails show where they share a chamber.
pub fn mark(edit marks: Marks, world: World) {
  for (number, trip) in world.trips.numbered() {
    color = colors[number - 1]
    for prey in world.plankton.prey {
      if trip.marks_prey(prey.id) { marks.ring(prey.at, 1.7, color) }
    }

    for at in trip.trail {
      marks.ring(world.colony.joints[at].at, 1.3 + F32(number) * 0.3, color * 0.55)
    }
  }

  for badge in badges(world) {
    color = colors[badge.number - 1] * 1.5
    marks.thread(
      badge.wearer + (badge.at - badge.wearer).normalize_or_zero() * 0.5,
      badge.at,
      0.1,
      color,
    )
  }
}
