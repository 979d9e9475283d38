import ./helpers { family_after }
import ./traits { BubbleSize }

fn sons_of(family: Family) -> List<Fish> { family.brood?.sons else [] }

test "more fry give the keeper more sons to choose from" {
  counts = [0, 1, 10, 11, 20, 21, 30].map(hatched => sons_of(family_after([hatched])).size)
  expect counts == [0, 1, 1, 2, 2, 3, 3]
  expect sons_of(family_after([30])).map(son => son.traits.size) == [:medium, :large, :huge]
}

test "the names come round again" {
  family = family_after(List.filled(7, some(25)))
  expect family.generation() == 7
  expect sons_of(family).map(son => son.name) == ["Wick", "Ember", "Saffron"]
}

test "a father whose bubbles can't get finer or larger still has three different sons" {
  size = each(BubbleSize.fine, BubbleSize.huge)
  father = Fish { name: "Ember", traits: Traits { size, site: :middle, shape: :mound } }
  var family = Family { father }
  family.record_brood(family.sire(), 30, each(0..20))
  expect Set.of(sons_of(family).map(son => son.traits)).size == 3
}

test "a son takes over once, and his brother can't follow him" {
  var family = family_after([25])
  sons = sons_of(family)
  for son in [sons[1], sons[1], sons[2]] { family.hand_over(family.sire(), son) }
  expect family.father.name == "Pico" and family.generation() == 2
  expect family.forebears == [Forebear { fish: Family().father, hatched: 25 }]
}

test "a brood's result stands until a larger one ends, or the keeper tries again" {
  var family = family_after([5])
  for hatched in [0, 5] { family.record_brood(Family().sire(), hatched, 2) }
  expect family == family_after([5])
  family.record_brood(Family().sire(), 6, 1)
  expect family == family_after([6])
  family.try_again(family.sire(), Brood { hatched: 6, sons: sons_of(family) })
  expect family == Family()
}
