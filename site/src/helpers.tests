import ./family { Family }
import ./shelter { Flow, Plant, Shelter }
import ./space { mm, second }
import ./tank { Tank }

// Arranges a shelter from each leaf's plant and its distance from the left glass in millimeters.
pub fn shelter_of(flow: Flow, leaves: [(Plant, Int)]) -> Shelter {
  var shelter = Shelter()
  shelter.flow = flow
  for i, (plant, x) in leaves {
    shelter.add(plant)
    if shelter.leaves.get(i) is some(leaf) { shelter.slide(i, leaf, x * mm) }
  }

  shelter
}

// Raises one brood for each count of fry, and has the last son take over between broods. Where the
// count is none, the father has no brood yet.
pub fn family_after(hatches: [Int?], from: Family = Family()) -> Family {
  var family = copy from
  for fry in hatches {
    if family.brood?.sons.last() is some(son) { family.hand_over(family.sire(), son) }
    if fry is some(hatched) { family.record_brood(family.sire(), hatched, 1) }
  }

  family
}

pub fn embers_tank(seed: Int) -> Tank { Tank(Family().father.traits, seed) }

// The keeper in these tests gives him a pinch whenever he's hungry and there's no food.
pub fn wants_feeding(tank: Tank) -> Bool {
  tank.father.is_hungry() and tank.water.flakes.is_empty()
}

pub fn feed_if_wanted(edit tank: Tank, shelter: Shelter) {
  if wants_feeding(tank) { tank.feed(shelter) }
}

// Plays a tank to the end of its brood. If she hasn't come yet, she's brought in at the first
// chance from `court_from` seconds on.
pub fn raised(take tank: Tank, shelter: Shelter, feeds: Bool = true, court_from: Int = 0) -> Tank {
  while tank.stage() != :finished {
    expect tank.time < 600 * second
    if tank.time >= court_from * second { tank.court() }
    if feeds { feed_if_wanted(edit tank, shelter) }
    tank.tick(shelter)
  }

  tank
}

pub const one_lily = shelter_of(:gentle, [(:lily, 490)])

pub fn raised_under_a_lily(seed: Int, feeds: Bool = true, court_from: Int = 0) -> Tank {
  raised(embers_tank(seed), one_lily, feeds: feeds, court_from: court_from)
}
