// Why eggs are lost, and what the keeper can learn from that.

pub table Reason | label: Str       | cure: Str {
  missed      | "Missed catches" | "Shelter his raft, and bring her in while it's young."
  drip        | "Drips"          | "A lily pad over the raft keeps them off."
  current     | "The current"    | "Frogbit to the left of the raft calms it."
  stale_water | "Stale water"    | "A stronger filter and fewer leftovers keep it fresh."
  age         | "Old age"        | "An almond leaf makes bubbles last."
}

// Why an egg began to sink, and how far across the tank it was. Being laid is its first fall, so
// one that's lost without ever having been in a bubble is a missed catch.
pub data Fall { reason: Reason, x: Int }
