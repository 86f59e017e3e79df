// A label that visits each kind of body in turn, and says what it's for.
import math { tau }
import shading { Vec2, abs, direction, rgb, smoothstep, vec2 }
import ./anatomy { plan }
import ./body { Role }
import ./colony { Colony }
import ./marks { Marks }
import ./sea { Sea }

const seconds_per_stop = 14.0
const seconds_shown = 8
const bell_radius = 7

// These are their sizes on a small phone, where words are largest in the tank's units.
const half_label = vec2(22, 6)
const placard_height = 16

pub data Stop { role: Role, name: Text, job: Text }

const stops: List<Stop> = [
  Stop { role: :mouth, name: "Mouth", job: "It eats for everyone." },
  Stop { role: :bell, name: "Swimming bell", job: "It swims, but can't eat." },
  Stop { role: :bud, name: "Bud", job: "It ripens on spare food." },
  Stop { role: :shield, name: "Shield", job: "It guards the stem." },
  Stop { role: :float, name: "Float", job: "Its bubble holds them all up." },
]

// The label is at `at`, and is about the body at `subject`. `nudge` is how far it has been moved
// to keep it off the big bells.
pub data Label { stop: Stop, at: Vec2, subject: Vec2, opacity: F32, nudge: Vec2 = vec2(0, 0) }

// Returns none in the pause between two stops.
pub fn label_at(colony: Colony, seconds: F64) -> Label? {
  number = (seconds / seconds_per_stop).floor().to_int_clamped(0, Int.max_value())
  age = F32(seconds - F64(number) * seconds_per_stop)
  if age > seconds_shown { return none }

  // Only the first five of a kind are visited, so that growth can't change the subject. The big
  // bells are left out, since a label would cover their neighbors.
  stop = stops[number % stops.size]
  members = colony.members(stop.role).filter(at => not is_big_bell(at))
  subject = colony.body_at(members[(number / stops.size + 3) % min(members.size, 5)])

  // The colony circles the tank, so there's open water toward the middle.
  at = subject * (1 - 19 / max(subject.length(), 19))
  Label { stop, at, subject, opacity: smoothstep(0, 0.8, min(age, seconds_shown - age)) }
}

fn is_big_bell(at: Int) -> Bool { plan[at].place is :branch(_, :left | :right) }

// The label for this step. It keeps the last step's nudge, so the big bells push it along smoothly.
// It stays away if they leave it no room.
pub fn next_label(last: Label?, colony: Colony, sea: Sea, seconds: F64) -> Label? {
  label = try label_at(colony, seconds)
  bells = colony.members(:bell).filter(is_big_bell).map(bell => colony.body_at(bell))
  var at = label.at + (last?.nudge else Vec2.zero())
  if not is_clear(at, bells, sea) { at = try clear_place_near(at, bells, label.subject, sea) }
  Label { ..label, at, nudge: at - label.at }
}

// Looks in ever wider rings, for a place that's also off the label's subject.
fn clear_place_near(start: Vec2, bells: [Vec2], subject: Vec2, sea: Sea) -> Vec2? {
  for ring in 1..70 {
    for turn in 0..16 {
      at = start + direction(F32(turn) * tau / 16) * (F32(ring * ring) * 0.02)
      if is_clear(at, bells, sea) and gap(at, subject) > 2 { return at }
    }
  }

  none
}

fn is_clear(at: Vec2, bells: [Vec2], sea: Sea) -> Bool {
  room = sea.size * 0.5 - half_label - vec2(0, placard_height)
  (at / room).max_abs_component() <= 1 and bells.all(bell => gap(at, bell) >= bell_radius)
}

// How far a point is from the edge of a label that's at `at`.
fn gap(at: Vec2, point: Vec2) -> F32 {
  ((point - at).map(abs) - half_label).max(Vec2.zero()).length()
}

pub fn Label.mark(self, edit marks: Marks) {
  start = @subject + (@at - @subject).normalize_or_zero() * 2.5
  marks.thread(start, @at, 0.06, rgb(0.5, 0.65, 0.8) * @opacity)
}
