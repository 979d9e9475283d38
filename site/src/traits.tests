import random

const father = Traits { size: :medium, site: :middle, shape: :twins }

test "a son's bubbles lean the way that was asked, as far as the sizes go" {
  var rng = random.new(1)
  expect father.handed_down(:smaller, edit rng).size == :small
  expect father.handed_down(:same, edit rng).size == :medium
  expect father.handed_down(:larger, edit rng).size == :large
  expect Traits { ..father, size: :huge }.handed_down(:larger, edit rng).size == :huge
}

test "every kind of father turns up in a long enough line" {
  var rng = random.new(1), traits = father, seen = Set<Traits>()
  for _ in 0..2000 {
    leaning = Leaning.all[rng.below(3)]
    traits = traits.handed_down(leaning, edit rng)
    seen.add(traits)
  }

  expect seen.size == 5 * 3 * 3
}

test "twin rafts lie on either side of his site" {
  expect father.stretches() == [(355 * mm, 395 * mm), (585 * mm, 625 * mm)]
}

test "he only builds on his own stretches" (traits: Traits, seed: u16) {
  var rng = random.new(seed)
  spot = traits.pick_spot(edit rng)
  expect traits.stretches().any(((left, right)) => left <= spot <= right)
}
