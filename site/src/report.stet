// What the placard says about the colony.
import ./colony { Colony }

// A bell with less than this is dark.
const least_lit_vigor = 0.1

pub table Mood | words: Str {
  content      | "Tap the water to drop food. Hold the stem to pinch it shut."
  pinched      | "Pinched shut. No food gets past your finger until you let go."
  hungry       | "Its bells have faded. Tap the water by a red mouth to feed it."
  stuffed      | "Plenty for all. Spare food ripens the buds into tiny jellyfish."
}

pub data Report { swallowed: Int, in_gut: Int, digested: Int, mood: Mood }

pub fn Report.new(colony: Colony) -> Report {
  claim result.swallowed == colony.gut.swallowed and result.in_gut == colony.gut.morsels.size
  claim result.swallowed == result.in_gut + result.digested

  // The advice never says that there's plenty while a visitor can see a bell going without.
  claim if result.mood == :stuffed {
    every at in colony.members(:bell) { colony.looks.get(at) is some(look) and look.vigor >= 0.1 }
  }

  claim (result.mood == :pinched) == any chamber in colony.gut.chambers { chamber.is_pinched }
  claim (result.mood == :hungry) == (result.mood != :pinched and colony.bell_vigor() < 0.5)

  gut = colony.gut
  Report {
    swallowed: gut.swallowed,
    in_gut: gut.morsels.size,
    digested: gut.digested.sum(),
    mood: mood_of(colony),
  }
}

fn mood_of(colony: Colony) -> Mood {
  gut = colony.gut
  if gut.chambers.any(chamber => chamber.is_pinched) { return :pinched }
  if colony.bell_vigor() < 0.5 { return :hungry }
  are_all_lit = colony.members(:bell).all(at => colony.looks[at].vigor >= least_lit_vigor)
  if are_all_lit and gut.morsels.size > gut.chambers.size * 2 / 3 { :stuffed } else { :content }
}
