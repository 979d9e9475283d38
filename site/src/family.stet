// The fathers so far, and the sons on offer. This is saved, as are the logbook and the shelter.
import json { Json }
import random
import ./traits { Leaning, Traits, takes_after }

// The keeper gets one son to choose from for each ten eggs that hatch, or part of ten.
const fry_for_a_son = 10

const names: List<Text> = [
  "Ember", "Saffron", "Pico", "Tamarind", "Reed", "Mango", "Basil", "Cinder", "Otto", "Clove",
  "Rumi", "Pepper", "Moss", "Juniper", "Tiko", "Sorrel", "Copper", "Nilo", "Ginger", "Wick",
]

// A Fish is who a father or a son is. The body that swims in the tank is a Father.
pub data Fish is Json { name: Text, traits: Traits }

pub data Forebear is Json { fish: Fish, hatched: Int }
pub data Brood is Json { hatched: Int, sons: List<Fish> }

// A Sire is a Fish in his place in a line. Another generation or line may repeat his name and
// traits.
pub data Sire { line: Int, generation: Int, fish: Fish }

// `brood` is none until the father's last egg has hatched or been lost. `line` counts the lines
// that the keeper has given up, and line.stet says why each change names its Sire.
pub type Family {
  pub readonly forebears: List<Forebear> = [],
  pub readonly father: Fish,
  pub readonly brood: Brood? = none,
  pub readonly line: Int = 0,
}
  claim if @brood is some(brood) {
    every son in brood.sons { takes_after(son.traits, @father.traits) }
  }

pub Family is Json

pub fn Family.new() -> Family {
  Family {
    father: Fish { name: names[0], traits: Traits { size: :large, site: :middle, shape: :mound } },
  }
}

pub fn Family.generation(self) -> Int { @forebears.size + 1 }

pub fn Family.sire(self) -> Sire {
  Sire { line: @line, generation: @generation(), fish: @father }
}

// Says that a change left the family in its line, and changed nothing if it was about a father from
// another line or generation.
spec fn keeps_strangers_out(sire: Sire, before: Family, after: Family) -> Bool {
  is_stranger = sire.line != before.line or sire.generation != before.forebears.size + 1
  after.line == before.line and if is_stranger { identical(after, before) }
}

pub fn Family.record_brood(edit self, sire: Sire, hatched: Int, seed: Int) {
  claim keeps_strangers_out(sire, old self, self)

  // No father gets another's brood. If he has one in each of two tabs, the larger is kept. The line
  // can go on just if an egg hatched.
  claim if sire == old @sire() and not (old @brood is some(first) and first.hatched >= hatched) {
    @brood is some(brood) and brood.hatched == hatched and brood.sons.is_empty() == (hatched <= 0)
  } else {
    @brood == old @brood
  }

  // Whichever of his broods ends first, the keeper is never left with fewer fry.
  claim if sire == @sire() { @brood is some(kept) and kept.hatched >= hatched }
  claim if old @brood is some(before) { @brood is some(kept) and kept.hatched >= before.hatched }
  claim @father == old @father and @forebears == old @forebears

  // Each son is a real choice. This isn't on the type, since a saved brood may have two alike.
  claim @brood == old @brood or (@brood is some(brood) and are_unlike(brood.sons))

  if sire != @sire() { return }
  if @brood is some(earlier) and earlier.hatched >= hatched { return }

  var rng = random.new(seed), sons = List<Fish>()
  count = hatched.ceil_div(fry_for_a_son).clamp(0, Leaning.all.size)
  for i, leaning in rng.sample(Leaning.all, count).sorted_by(leaning => Int(leaning)) {
    name = names[(@forebears.size * Leaning.all.size + i + 1) % names.size]
    var traits = @father.traits.handed_down(leaning, edit rng)

    // At either end of the sizes, two brothers blow the same bubbles and need different habits.
    while sons.any(brother => brother.traits == traits) {
      traits = @father.traits.handed_down(leaning, edit rng)
    }

    sons.push(Fish { name, traits })
  }

  @brood = Brood { hatched, sons }
}

spec fn are_unlike(sons: [Fish]) -> Bool {
  every later in 0..sons.size {
    every earlier in 0..later { sons[earlier].traits != sons[later].traits }
  }
}

pub fn Family.hand_over(edit self, sire: Sire, son: Fish) {
  claim keeps_strangers_out(sire, old self, self)

  // Any son of this brood takes over, and his father joins the forebears. Nobody else can.
  claim if sire == old @sire() and old @brood is some(brood) and brood.sons.has(son) {
    @father == son
      and @forebears == old @forebears + [Forebear { fish: old @father, hatched: brood.hatched }]
      and @brood is none
  } else {
    identical(self, old self)
  }

  claim identical(self, old self) or takes_after(@father.traits, old @father.traits)

  brood = @brood else return
  if sire != @sire() or not brood.sons.has(son) { return }
  @forebears.push(Forebear { fish: @father, hatched: brood.hatched })
  @father = son
  @brood = none
}

pub fn Family.try_again(edit self, sire: Sire, given_up: Brood) {
  claim keeps_strangers_out(sire, old self, self)

  // No brood is thrown away but the one that the keeper gave up.
  claim if sire == old @sire() and old @brood == given_up {
    @brood is none
  } else {
    @brood == old @brood
  }

  claim @father == old @father and @forebears == old @forebears

  if sire == @sire() and @brood == given_up { @brood = none }
}

pub fn Family.start_new_line(edit self) {
  // Nothing of the old line is left, and every father so far is a stranger to the new one.
  claim @forebears.is_empty() and @brood is none and @father == Family().father
  claim @line > old @line

  self = Family { ..Family(), line: @line + 1 }
}
