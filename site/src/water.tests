fn pass(edit water: Water, flow: Flow, seconds: Int) {
  for _ in 0..seconds * second { water.tick(flow) }
}

test "each setting of the filter settles at its own staleness" {
  (flow, staleness) = each((Flow.off, 100), (Flow.gentle, 55), (Flow.steady, 30), (Flow.strong, 0))
  var water = Water()
  pass(edit water, flow, 120)
  expect water.staleness() == staleness
  expect water.is_stale_enough_for_advice() == (flow == :off)
}

test "uneaten food floats, sinks, and then fouls the water" {
  var water = Water()
  water.feed(400 * mm)
  pass(edit water, :steady, 5)
  expect water.flakes.map(flake => flake.at.y) == [0, 0, 0, 0, 0]
  pass(edit water, :steady, 15)
  expect water.flakes.all(flake => flake.at.y > 0) and not water.is_stale_enough_for_advice()
  pass(edit water, :steady, 7)

  // Five flakes add 30 points to the settled 30, and the filter has cleared nearly 7 of them.
  expect water.flakes.is_empty() and water.staleness() == 53
}

test "a fourth pinch is refused while three are in the water" {
  var water = Water()
  for _ in 0..4 { water.feed(400 * mm) }
  expect water.flakes.size == 15 and not water.can_feed()
}
