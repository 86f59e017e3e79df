// The members of the colony. Each has one job, and all of them live off the same gut.

pub const starving = 1000

// One morsel takes away this much hunger.
pub const meal = 300

pub type Hunger = Int where 0 <= it <= starving

// `appetite` is how much hungrier a body gets at each beat, up to its `peak`. A mouth lives on the
// juices of what it catches, so it passes every morsel on. A bud is greedy but never calls loudly,
// so it gets what the others can spare.
pub table Role | appetite: Hunger | peak: Hunger {
  float        | 2                | starving
  bell         | 7                | starving
  mouth        | 0                | 0
  shield       | 1                | starving
  bud          | 12               | 420
}

pub data Body { role: Role, hunger: Hunger = meal }

pub fn Body.wants_food(self) -> Bool { @hunger >= meal }

// How loudly the body calls for food. One that has no room for a meal keeps quiet.
pub fn Body.call(self) -> Hunger {
  if @wants_food() { @hunger } else { 0 }
}

pub fn Body.work(edit self) { @hunger = min(@hunger + @role.appetite, @role.peak) }
