import ./helpers { shelter_of }

fn breathless_at(target: Point) -> Father {
  var father = Father()
  while not father.needs_air() { father.swim_toward(target) }
  father
}

fn after_breathing(take father: Father, shelter: Shelter, staleness: Int = 0) -> Father {
  while father.needs_air() { father.go_up_for_air(shelter, staleness) }
  father
}

test "he turns for air sooner when he's deep" {
  expect breathless_at(Point { x: 400 * mm }).air / second == 3
  expect breathless_at(Point { x: 400 * mm, y: tank_depth }).air / second == 5
}

test "he swims out from under a leaf to breathe" {
  shelter = shelter_of(:off, [(:lily, 410)])
  father = after_breathing(breathless_at(Point { x: 400 * mm }), shelter)
  expect father.at.y == 0 and father.at.x < 335 * mm and father.air_percent() == 100
}

test "he still breathes if the keeper holds a leaf over him" {
  var father = breathless_at(Point { x: 700 * mm })
  while father.needs_air() {
    father.go_up_for_air(shelter_of(:off, [(:lily, father.at.x / mm)]), 0)
  }

  expect father.air_percent() == 100
}

test "a breath lasts half as long in the stalest water" {
  expect after_breathing(breathless_at(Point {}), Shelter(), staleness: 100).air_percent() == 50
}

test "hunger weakens him, and two flakes restore him" {
  var father = Father { ..Father(), belly: 0 }
  expect father.is_hungry() and father.vigor() == 40
  for _ in 0..2 { father.eat_flake() }
  expect not father.is_hungry() and father.vigor() == 100
}

type Across = Int where 0 <= it <= tank_width
type Depth = Int where 0 <= it <= tank_depth

// Returns the ticks that he takes to get within reach of the target.
fn time_to_reach(take father: Father, target: Point) -> Int {
  var ticks = 0
  while not father.at.reaches(target) {
    expect not father.needs_air()
    father.swim_toward(target)
    ticks += 1
  }

  ticks
}

test "even starving, he gets anywhere on one breath" (from: (Across, Depth), to: (Across, Depth)) {
  father = Father { at: Point { x: from.0, y: from.1 }, belly: 0 }

  // The top of a raft is out of the water.
  target = Point { x: to.0, y: each(to.1, -11 * mm) }
  expect time_to_reach(father, target) < 12 * second
}

test "he swims 220 mm a second when he's fed, and 88 when he's starving" {
  (belly, millimeters) = each((full_belly, 3 * 220), (0, 3 * 88))
  ticks = time_to_reach(Father { at: Point {}, belly }, Point { x: millimeters * mm })

  // He takes a moment to get up to speed.
  expect 3 * second <= ticks <= 3 * second + second / 4
}

test "a tick spent eating or handling an egg costs air like any other" {
  var father = Father()
  father.eat_flake()
  father.pause_for(second / 5)
  expect father.air == full_breath - 2
}

test "his mouth is free again half a second after a puff" {
  var father = Father()
  father.puff()
  for _ in 0..second / 2 - 2 { father.swim_toward(father.at) }
  expect not father.is_ready()
  father.swim_toward(father.at)
  expect father.is_ready()
}
