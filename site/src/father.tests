import ./helpers { shelter_of }

fn breathless_at(target: Point) -> Father {
  var father = Father()
  while not father.needs_air() { father.swim_toward(target) }
  father
}

fn after_breathing(take father: Father, shelter: Shelter, staleness: Int = 0) -> Father {
  while father.needs_air() { father.go_up_for_air(shelter, staleness) }
  father
}

test "he turns for air sooner when he's deep" {
  expect breathless_at(Point { x: 400 * mm }).air / second == 3
  expect breathless_at(Point { x: 400 * mm, y: tank_depth }).air / second == 5
}

test "he swims out from under a leaf to breathe" {
  shelter = shelter_of(:off, [(:lily, 410)])
  father = after_breathing(breathless_at(Point { x: 400 * mm }), shelter)
  expect father.at.y == 0 and father.at.x < 335 * mm and father.air_percent() == 100
}

test "he still breathes if the keeper holds a leaf over him" {
  var father = breathless_at(Point { x: 700 * mm })
  while father.needs_air() {
    father.go_up_for_air(shelter_of(:off, [(:lily, father.at.x / mm)]), 0)
  }

  expect father.air_percent() == 100
}

test "a breath lasts half as long in the stalest water" {
  expect after_breathing(breathless_at(Point {}), Shelter(), staleness: 100).air_percent() == 50
}

test "hunger weakens him, and two flakes restore him" {
  var father = Father { ..Father(), belly: 0 }
  expect father.is_hungry() and father.vigor() == 40
  for _ in 0..2 { father.eat_flake() }
  expect not father.is_hungry() and father.vigor() == 100
}
