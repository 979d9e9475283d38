import ./family { Family }
import ./shelter { Flow, Plant, Shelter }
import ./space { mm, second }
import ./tank { Tank }

// Arranges a shelter from each leaf's plant and its distance from the left glass in millimeters.
pub fn shelter_of(flow: Flow, leaves: [(Plant, Int)]) -> Shelter {
  var shelter = Shelter()
  shelter.flow = flow
  for i, (plant, x) in leaves {
    shelter.add(plant)
    if shelter.leaves.get(i) is some(leaf) { shelter.slide(i, leaf, x * mm) }
  }

  shelter
}

// Raises one brood for each count of fry, and has the last son take over between broods. Where the
// count is none, the father has no brood yet.
pub fn family_after(hatches: [Int?], from: Family = Family()) -> Family {
  var family = copy from
  for fry in hatches {
    if family.brood?.sons.last() is some(son) { family.hand_over(family.sire(), son) }
    if fry is some(hatched) { family.record_brood(family.sire(), hatched, 1) }
  }

  family
}

// Plays Ember's brood on Gentle, with one lily pad at 490 mm. She's brought in at the first chance
// from `court_from` seconds on. A keeper who feeds does so whenever he's hungry and there's no
// food.
pub fn raised_under_a_lily(seed: Int, feeds: Bool = true, court_from: Int = 0) -> Tank {
  roof = shelter_of(:gentle, [(:lily, 490)])
  var tank = Tank(Family().father.traits, seed)
  while tank.stage() != :finished {
    if tank.time >= court_from * second { tank.court() }
    if feeds and tank.father.is_hungry() and tank.water.flakes.is_empty() { tank.feed(roof) }
    tank.tick(roof)
  }

  tank
}
