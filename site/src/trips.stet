// The trips that are on the screen, and the numbers that they go by.
import ./gut { Gut }
import ./handful { Handful }
import ./pace { steps_per_second }
import ./plankton { Plankton }
import ./trip { Trip }

const most_trips = 3

// Both count from a trip's end. After the first a new trip may take its number, and after the
// second it goes by itself.
const steps_until_replaceable = 3 * steps_per_second
const steps_until_removed = 8 * steps_per_second

// Trip 1 is in the first slot, and so on. A slot is empty while its number is free.
pub type Trips { pub readonly slots: List<Trip?> = List.filled(most_trips, none) }
  claim @slots.size == 3
  // No two trips share a prey or a morsel.
  claim every at, slot in @slots {
    every other_at, other_slot in @slots {
      if at != other_at and slot is some(trip) and other_slot is some(other) {
        (trip.food.end <= other.food.first or other.food.end <= trip.food.first)
          and (trip.morsel() is none or trip.morsel()?.id != other.morsel()?.id)
      }
    }
  }

pub fn Trips.new() -> Trips { Trips {} }

// Each trip's prey have been released, and any morsel of its has been swallowed.
pub spec fn Trips.are_within(self, released: Int, swallowed: Int) -> Bool {
  every slot in @slots {
    if slot is some(trip) {
      trip.food.end <= released and if trip.morsel() is some(morsel) { morsel.id < swallowed }
    }
  }
}

// A step starts no trip, and takes one away only eight seconds after its end.
pub spec fn Trips.go_on_from(self, before: Trips, plankton: Plankton, gut: Gut) -> Bool {
  every at in 0..3 {
    if before.slots[at] is some(was) and was.steps_since_end + 1 != 8 * 60 {
      @slots[at] is some(trip) and trip.goes_on_from(was, plankton, gut)
    } else {
      @slots[at] is none
    }
  }
}

pub fn Trips.numbered(self) -> List<(Int, Trip)> {
  var all = List<(Int, Trip)>()
  for at, slot in @slots {
    if slot is some(trip) { all.push((at + 1, trip)) }
  }

  all
}

// Does nothing if every number belongs to a trip that's under way, or has only just ended.
pub fn Trips.start(edit self, food: Handful) {
  proved require every slot in @slots {
    if slot is some(trip) { trip.food.end <= food.first }
  }

  claim every at, was in old @slots {
    @slots[at] == if old @slot_to_take() == at { some(Trip(food)) } else { was }
  }

  if @slot_to_take() is some(at) { @slots[at] = Trip(food) }
}

fn Trips.slot_to_take(self) -> Size? {
  claim if @slots.find_where(slot => slot is none) is some(free) { result == free }
  claim if result is some(at) {
    at < 3
      and if @slots[at] is some(taken) {
        taken.stage is :eaten(_) | :got_away and taken.steps_since_end >= 3 * 60
      }
  }

  claim every slot in @slots {
    if slot is some(ended)
        and ended.stage is :eaten(_) | :got_away
        and ended.steps_since_end >= 3 * 60 {
      result is some(at)
        and if @slots[at] is some(taken) { taken.steps_since_end >= ended.steps_since_end }
    }
  }

  var earliest: Size? = none, longest = -1
  for at, slot in @slots {
    invariant if earliest is some(best) {
      best < at and @slots[best]?.steps_since_end == longest and longest >= steps_until_replaceable
    } else {
      longest == -1
    }

    trip = slot else return at
    has_been_read = trip.has_ended() and trip.steps_since_end >= steps_until_replaceable
    if has_been_read and trip.steps_since_end > longest {
      (earliest, longest) = (at, trip.steps_since_end)
    }
  }

  earliest
}

pub fn Trips.follow(edit self, plankton: Plankton, gut: Gut) {
  // Each morsel that was swallowed in this step is a new one.
  proved require @are_within(plankton.released, gut.swallowed - plankton.swallows.size)
  proved require every index, swallow in plankton.swallows {
    swallow.morsel.id == gut.swallowed - plankton.swallows.size + index
  }

  claim @go_on_from(old self, plankton, gut) and @are_within(plankton.released, gut.swallowed)

  for at, edit slot in @slots {
    invariant every done in 0..at {
      if @slots[done] is some(now) {
        (old @slots)[done] is some(was) and now.has_own_morsel(was, plankton)
      }
    }

    if edit slot is some(trip) { trip.follow(plankton, gut) }
    if slot?.steps_since_end == steps_until_removed { slot = none }
  }
}
