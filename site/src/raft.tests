import ./helpers { shelter_of }
import ./nest { Bubble }

fn raft_of(size: BubbleSize, places: [Int]) -> Nest {
  var raft = Nest(size)
  for x in places { raft.add_bubble(Bubble { at: Point { x: x * mm } }) }
  raft
}

fn floated(places: [Int], shelter: Shelter) -> List<Int> {
  var raft = raft_of(:fine, places)
  for _ in 0..3 * second { float(edit raft, shelter) }
  raft.bubbles.map((_, bubble) => bubble.at.x / mm)
}

// Returns how many seconds a bubble in the middle of the tank lasts, and what pops it.
fn life_of(size: BubbleSize, shelter: Shelter, staleness: Int = 0) -> (Int, PopReason) {
  var raft = raft_of(size, [450]), ticks = 0
  loop {
    ticks += 1
    pops = age(edit raft, shelter, staleness)
    if pops is [pop] { return (ticks / second, pop.reason) }
  }
}

test "bubbles that are close end up just touching" {
  places = floated([400, each(404, 417)], shelter_of(:off, []))
  expect 11 <= places[1] - places[0] <= 13
}

test "the current carries a lone bubble furthest, and one under a leaf not at all" {
  places = floated([200, 400, 412, 700], shelter_of(:strong, [(:lily, 700)]))
  expect places[0] - 200 > places[1] - 400 > 0
  expect places[3] == 700
}

test "a bubble lasts 70 seconds in still water, and longer by an almond leaf" {
  expect life_of(:fine, shelter_of(:off, [])) == (70, :age)
  expect life_of(:fine, shelter_of(:off, [(:almond, 400)])) == (106, :age)
}

test "the current wears fine bubbles most, and frogbit saves them" {
  expect life_of(:fine, shelter_of(:gentle, [])) == (11, :current)
  expect life_of(:huge, shelter_of(:gentle, [])) == (46, :age)
  expect life_of(:fine, shelter_of(:gentle, [(:frogbit, 300)])) == (35, :age)
}

test "stale water pops bubbles early" {
  expect life_of(:huge, shelter_of(:off, []), staleness: 90) == (14, :stale_water)
}

test "a drip bursts huge bubbles from further off than fine ones" {
  var fine = raft_of(:fine, [400, 430, 460, 490]), huge = raft_of(:huge, [400, 430, 460, 490])
  expect splash(edit fine, Shelter(), 400 * mm).size == 1
  expect splash(edit huge, Shelter(), 400 * mm).size == 3
}

test "a lily pad stops a drip, and shields what's under it from a splash" {
  shelter = shelter_of(:off, [(:lily, 400)])
  var raft = raft_of(:huge, [470, 500])
  expect splash(edit raft, shelter, 470 * mm) == []
  expect splash(edit raft, shelter, 480 * mm).map(pop => pop.at.x / mm) == [500]
}

test "a crowded raft never piles up higher than he can reach from the water" {
  var raft = Nest(each(BubbleSize.all))
  for i in 0..40 {
    raft.add_bubble(Bubble { at: Point { x: (400 + i * 7 % 30) * mm, y: 50 * mm } })
    for _ in 0..10 { float(edit raft, Shelter()) }
    highest = raft.bubbles.map((_, bubble) => bubble.at.y).min() else panic("there's a bubble")
    expect Point {}.reaches(Point { y: min(highest, 0) })
  }
}
