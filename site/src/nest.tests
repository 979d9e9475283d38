import ./space { mm, tank_depth }

const here = Point { x: 400 * mm }
const below = Point { x: 400 * mm, y: tank_depth }

// Makes a nest of two bubbles, which hold two eggs each, with some eggs sinking beside them.
fn nest_with(eggs: Int) -> Nest {
  var nest = Nest(:medium)
  for _ in 0..2 { nest.add_bubble(Bubble { at: here, film: 10 }) }
  for _ in 0..eggs { nest.lay(here) }
  nest
}

fn pass(edit nest: Nest, ticks: Int) {
  for _ in 0..ticks { nest.age_eggs(0) }
}

test "a popped bubble drops its own eggs and no others" {
  var nest = nest_with(3)
  for i, id in [0, 1, 0] { expect nest.pick_up(i, here) and nest.tuck(id, here) }
  expect nest.wear(0, 9, :age) is none
  expect nest.wear(0, 1, :age) == 2
  expect nest.eggs.map(egg => egg.place) == [:sinking(here), :in_nest(1), :sinking(here)]
}

test "an egg remembers where it was laid, and then only its last fall" {
  var nest = nest_with(3)
  for i in 0..3 { expect nest.pick_up(i, here) }
  expect nest.tuck(0, here) and nest.tuck(0, here)
  nest.move_bubble(0, here.moved(5 * mm, 0))
  expect nest.wear(0, 10, :drip) == 2
  expect nest.pick_up(0, here) and nest.tuck(1, here)
  nest.move_bubble(1, here.moved(90 * mm, 0))
  expect nest.wear(1, 9, :current) is none and nest.wear(1, 1, :age) == 1
  expect nest.eggs.map(egg => (egg.last_fall.reason, egg.last_fall.x / mm))
    == [(:age, 490), (:drip, 405), (:missed, 400)]
}

test "his mouth holds four eggs, and a middling bubble two" {
  var nest = nest_with(7)
  for i in 0..4 { expect nest.pick_up(i, here) }
  expect not nest.pick_up(4, here)
  expect nest.tuck(0, here) and nest.tuck(0, here) and not nest.tuck(0, here)
  expect nest.census() == Census { in_nest: 2, in_mouth: 2, sinking: 3, on_bottom: 0, hatched: 0 }
}

test "he can't pick up or tuck in from a distance" {
  var nest = nest_with(1)
  expect not nest.pick_up(0, below)
  expect nest.pick_up(0, here) and not nest.tuck(0, below)
}

test "an egg hatches after a minute in the nest, and time in his mouth doesn't count" {
  var nest = nest_with(1)
  expect nest.pick_up(0, here)
  pass(edit nest, 90 * second)
  expect nest.tuck(0, here)
  pass(edit nest, 60 * second - 1)
  expect nest.census().hatched == 0
  pass(edit nest, 1)
  expect nest.census().hatched == 1
}

test "an egg can be saved from the bottom for eight seconds" {
  var nest = nest_with(2)
  while nest.census().sinking > 0 { pass(edit nest, 1) }
  pass(edit nest, 8 * second - 1)
  expect nest.pick_up(0, below)
  pass(edit nest, 1)
  expect not nest.pick_up(1, below)
  expect nest.eggs[1].is_lost() and nest.census().on_bottom == 1
}
