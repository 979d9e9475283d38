import ./family { Family }
import ./helpers { shelter_of }
import ./shelter { Shelter }

const cure = "A stronger filter and fewer leftovers keep it fresh."

test "the cure comes only when stale water is the chief cause" {
  expect blame(Map.of_pairs([(Cause.stale_water, 37), (:current, 14), (:age, 9), (:drip, 2)]))
    == "Stale water caused 37 of 62 falls. {cure}"
  expect blame(Map.of_pairs([(Cause.drip, 9), (:stale_water, 5)])) == "Drips caused 9 of 14 falls."
}

test "in a tie, the cure goes with the cause that's named" {
  (first, last) = each((Cause.stale_water, Cause.drip), (Cause.drip, Cause.stale_water))
  line = blame(Map.of_pairs([(first, 4), (last, 4)]))
  expect line is "Drips caused 4 of 8 falls." or line == "Stale water caused 4 of 8 falls. {cure}"
}

// He's fed whenever he's hungry, since that advice would come first.
fn keep_until(edit tank: Tank, arranged: Shelter, condition: fn(Tank) -> Bool) {
  while not condition(tank) {
    tank.tick(arranged)
    if tank.father.is_hungry() and tank.water.flakes.is_empty() { tank.feed(arranged) }
    expect tank.time < 300 * second
  }
}

test "the line gives the cure during a brood and after it" {
  roof = shelter_of(:gentle, [(:lily, 490)])
  var tank = Tank(Family().father.traits, 1)
  keep_until(edit tank, roof, now => now.can_court())
  tank.court()
  keep_until(edit tank, roof, now => (now.falls.get(:stale_water) else 0) >= 20)
  (stale, all) = (tank.falls[:stale_water], tank.falls.values().sum())
  expect advise(tank)
    == "Each egg needs a minute in the nest. Stale water caused {stale} of {all} falls. {cure}"

  keep_until(edit tank, roof, now => now.stage() == :finished)
  (hatched, falls) = (tank.nest.census().hatched, tank.falls)
  expect report(Brood { hatched, sons: [] }, tank)
    == "{hatched} of 30 eggs hatched. Stale water caused {falls[:stale_water]} of {falls.values().sum()} falls. {cure}"
}

test "the advice about stale water waits until it's under 45% fresh" {
  var tank = Tank(Family().father.traits, 1)
  for fresh in [59, 45, 44] {
    keep_until(edit tank, shelter_of(:off, []), now => 100 - now.water.staleness() == fresh)
    expect advise(tank).starts_with("The water is stale.") == (fresh == 44)
  }
}
