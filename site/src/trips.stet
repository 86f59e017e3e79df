// The trips that are on the screen, and the numbers that they go by.
import ./gut { Gut }
import ./plankton { Plankton }
import ./trip { Handful, Trip }

const most_trips = 3
const steps_shown_after_end = 8 * 60

// Trip 1 is in the first slot, and so on. A slot is empty while its number is free.
pub type Trips { pub readonly slots: List<Trip?> = List.filled(most_trips, none) }

pub fn Trips.new() -> Trips { Trips {} }

pub fn Trips.numbered(self) -> List<(Int, Trip)> {
  var all = List<(Int, Trip)>()
  for at, slot in @slots {
    if slot is some(trip) { all.push((at + 1, trip)) }
  }

  all
}

// Does nothing if every number belongs to a trip that's under way.
pub fn Trips.start(edit self, food: Handful) {
  if @slot_to_take() is some(at) { @slots[at] = Trip(food) }
}

fn Trips.slot_to_take(self) -> Size? {
  var earliest: Size? = none, longest = -1
  for at, slot in @slots {
    trip = slot else return at
    if trip.has_ended() and trip.steps_since_end > longest {
      (earliest, longest) = (at, trip.steps_since_end)
    }
  }

  earliest
}

pub fn Trips.follow(edit self, plankton: Plankton, gut: Gut) {
  for edit slot in @slots {
    if edit slot is some(trip) { trip.follow(plankton, gut) }
    if slot?.steps_since_end == steps_shown_after_end { slot = none }
  }
}
