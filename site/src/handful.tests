// The touch whose first prey has this id, for tests that release prey by hand.
pub fn touch_at(first: Size) -> Source { :touch(Handful { flavor: :krill, first, end: first + 6 }) }
