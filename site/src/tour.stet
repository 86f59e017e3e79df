// A label that visits each kind of body in turn, and says what it's for.
import shading { Vec2, rgb, smoothstep }
import ./anatomy { plan }
import ./body { Role }
import ./colony { Colony }
import ./marks { Marks }

const seconds_per_stop = 14.0
const seconds_shown = 8

pub data Stop { role: Role, name: Text, job: Text }

const stops: List<Stop> = [
  Stop { role: :mouth, name: "Mouth", job: "It eats for everyone." },
  Stop { role: :bell, name: "Swimming bell", job: "It swims, but can't eat." },
  Stop { role: :bud, name: "Bud", job: "It ripens on spare food." },
  Stop { role: :shield, name: "Shield", job: "It guards the stem." },
  Stop { role: :float, name: "Float", job: "Its bubble holds them all up." },
]

// The label is at `at`, and is about the body at `subject`.
pub data Tag { stop: Stop, at: Vec2, subject: Vec2, opacity: F32 }

// Returns none in the pause between two stops.
pub fn tag_at(colony: Colony, seconds: F64) -> Tag? {
  number = (seconds / seconds_per_stop).floor().to_int_clamped(0, Int.max_value())
  age = F32(seconds - F64(number) * seconds_per_stop)
  if age > seconds_shown { return none }

  // Only the first five of a kind are visited, so that growth can't change the subject. The big
  // bells are left out, since a label would cover their neighbors.
  stop = stops[number % stops.size]
  members = colony.members(stop.role).filter(at => plan[at].place is not :branch(_, :left | :right))
  subject = colony.body_at(members[(number / stops.size + 3) % min(members.size, 5)])

  // The colony circles the tank, so there's open water toward the middle.
  at = subject * (1 - 19 / max(subject.length(), 19))
  Tag { stop, at, subject, opacity: smoothstep(0, 0.8, min(age, seconds_shown - age)) }
}

pub fn Tag.mark(self, edit marks: Marks) {
  start = @subject + (@at - @subject).normalize_or_zero() * 2.5
  marks.thread(start, @at, 0.06, rgb(0.5, 0.65, 0.8) * @opacity)
}
