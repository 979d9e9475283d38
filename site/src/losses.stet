// Why eggs are lost, and what the keeper can learn from that.
import json { Json }

pub table Reason | label: Str       | cure: Str {
  missed         | "Missed catches" | "Mending and calls keep him from new eggs. A young, sheltered raft needs least mending, but even then a few may get past him."
  drip           | "Drips"          | "A lily pad over the raft keeps them off."
  current        | "The current"    | "Frogbit to the left of the raft calms it."
  stale_water    | "Stale water"    | "A stronger filter and fewer leftovers keep it fresh."
  age            | "Old age"        | "An almond leaf makes bubbles last."
}

// Why a bubble popped. Its eggs have been caught already, so that's never a missed catch.
pub type PopReason = Reason where it != :missed

// Why an egg began to sink, and how far across the tank it was. Being laid is its first fall, so
// one that's lost without ever having been in a bubble is a missed catch.
pub data Fall is Json { reason: Reason, x: Int }

// The last fall of each egg that a brood has lost, and at how many of those losses he was hungry.
pub data Losses is Json { falls: List<Fall>, while_hungry: Int }

pub fn Losses.cost(self, reason: Reason) -> Int { @falls.count(fall => fall.reason == reason) }

pub fn Losses.costliest(self) -> Reason? {
  claim (result is none) == @falls.is_empty()

  // No reason cost more eggs, and no earlier one cost as many.
  claim if result is some(named) {
    every other: Reason {
      @cost(other) < @cost(named) or (@cost(other) == @cost(named) and Int(named) <= Int(other))
    }
  }

  // The keeper is never sent to cure something that cost no eggs.
  claim if result is some(named) {
    any fall in @falls { fall.reason == named }
  }

  if @falls.is_empty() { return none }
  var costliest = Reason.missed
  for reason in Reason.all {
    if @cost(reason) > @cost(costliest) { costliest = reason }
  }

  costliest
}

pub fn Losses.lesson(self) -> Text? {
  reason = try @costliest()
  is_from_hunger = 2 * @while_hungry > @falls.size
  cure = if is_from_hunger { "He was hungry, so feed him sooner." } else { reason.cure }
  "{reason.label} cost {@cost(reason).with_noun("egg", "eggs")}. {cure}"
}
