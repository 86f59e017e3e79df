// A touch's food. The finger that dropped it, the prey in the water and the trip that follows it
// all know the touch by its Handful, since a browser gives a finger's id to later touches.
import ./gut { Flavor }

pub const handful_size = 6

// The prey that one touch drops at once. Their ids go from `first` up to, but not including, `end`.
pub data Handful { flavor: Flavor, first: Size, end: Size }

pub fn Handful.has(self, prey: Size) -> Bool { @first <= prey < @end }

// What falls later from a held finger belongs to the same touch, though it isn't in the handful.
pub type Source = wild | touch(Handful)
