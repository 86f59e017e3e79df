// What the placard says about the colony.
import ./colony { Colony }

// A bell with less than this is dark.
const least_lit_vigor = 0.1

pub table Advice | words: Str {
  ordinary       | "Tap the water to drop food. Hold the stem to pinch it shut."
  pinched        | "Pinched shut. No food gets past your finger until you let go."
  faded          | "Its bells have faded. Tap the water by a red mouth to feed it."
  plenty         | "Plenty for all. Spare food ripens the buds into tiny jellyfish."
}

pub data Report { swallowed: Int, in_gut: Int, digested: Int, advice: Advice }

pub fn Report.new(colony: Colony) -> Report {
  claim result.swallowed == colony.gut.swallowed and result.in_gut == colony.gut.morsels.size
  claim result.swallowed == result.in_gut + result.digested

  // The advice never says that there's plenty while a visitor can see a bell going without.
  claim if result.advice == :plenty {
    every at in colony.members(:bell) { colony.looks.get(at) is some(look) and look.vigor >= 0.1 }
  }

  claim (result.advice == :pinched) == any chamber in colony.gut.chambers { chamber.is_pinched }
  claim (result.advice == :faded) == (result.advice != :pinched and colony.bell_vigor() < 0.5)

  gut = colony.gut
  Report {
    swallowed: gut.swallowed,
    in_gut: gut.morsels.size,
    digested: gut.digested.sum(),
    advice: advice_for(colony),
  }
}

fn advice_for(colony: Colony) -> Advice {
  gut = colony.gut
  if gut.chambers.any(chamber => chamber.is_pinched) { return :pinched }
  if colony.bell_vigor() < 0.5 { return :faded }
  are_all_lit = colony.members(:bell).all(at => colony.looks[at].vigor >= least_lit_vigor)
  if are_all_lit and gut.morsels.size > gut.chambers.size * 2 / 3 { :plenty } else { :ordinary }
}
