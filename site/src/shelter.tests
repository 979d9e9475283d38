import ./helpers { shelter_of }

test "new leaves land apart, and a fourth is refused" {
  var shelter = Shelter()
  for _ in 0..4 { shelter.add(:lily) }
  expect shelter.leaves.map(leaf => leaf.x / mm) == [490, 250, 730]
}

test "a leaf stops short of the outflow and of the far glass" {
  shelter = shelter_of(:off, [(:lily, -50), (:almond, 2000)])
  expect shelter.leaves.map(leaf => leaf.x / mm) == [160, 820]
}

test "frogbit calms the water downstream, and not upstream" {
  shelter = shelter_of(:strong, [(:frogbit, 300), (:lily, 720)])
  expect [0, 180, 450, 720].map(x => shelter.current_at(x * mm)) == [100, 90, 15, 60]
}

test "a second frogbit calms what the first has left of the current" {
  rows: List<List<(Plant, Int)>> = [[], [(:frogbit, 370)], [(:frogbit, 370), (:frogbit, 395)]]
  expect rows.map(leaves => shelter_of(:strong, leaves).current_at(450 * mm)) == [75, 15, 3]
}

test "only a lily pad is a roof, and only an almond leaf steeps the water" {
  shelter = shelter_of(:off, [(:lily, 200), (:almond, 600)])
  expect [275, 276, 600].map(x => shelter.is_roofed(x * mm)) == [true, false, false]
  expect [200, 429, 430].map(x => shelter.is_steeped(x * mm)) == [false, false, true]
}

test "under overlapping leaves, the nearest air is past the end of the row" {
  shelter = shelter_of(:off, [(:lily, 400), (:lily, 500)])
  expect [440, 470, 700].map(x => shelter.open_water_near(x * mm) / mm) == [321, 579, 700]
}

test "there is always open water inside the tank" (leaves: List<Leaf>, x: u16) {
  shelter = shelter_of(:off, leaves.map(leaf => (leaf.plant, leaf.x / mm)))
  expect 0 <= shelter.open_water_near(tank_width - x) <= tank_width
}
