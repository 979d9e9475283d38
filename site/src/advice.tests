import ./helpers { embers_tank, feed_if_wanted, one_lily, raised_under_a_lily, shelter_of }
import ./shelter { Shelter }
import ./space { Point, mm }

const cure = "A stronger filter and fewer leftovers keep it fresh."

test "the cure comes only when stale water is the chief cause" {
  expect blame(Map.of_pairs([(:stale_water, 37), (:current, 14), (:age, 9), (:drip, 2)]))
    == "Stale water caused 37 of 62 falls. {cure}"
  expect blame(Map.of_pairs([(:drip, 9), (:stale_water, 5)])) == "Drips caused 9 of 14 falls."
}

test "in a tie, the cure goes with the cause that's named" {
  (first, last): (PopReason, PopReason) = each((:stale_water, :drip), (:drip, :stale_water))
  line = blame(Map.of_pairs([(first, 4), (last, 4)]))
  expect line is "Drips caused 4 of 8 falls." or line == "Stale water caused 4 of 8 falls. {cure}"
}

// He's fed after each tick and not before it, so that the advice is never about his hunger.
fn keep_until(edit tank: Tank, arranged: Shelter, condition: fn(Tank) -> Bool) {
  while not condition(tank) {
    tank.tick(arranged)
    feed_if_wanted(edit tank, arranged)
    expect tank.time < 300 * second
  }
}

test "the line gives the cure for stale water during a brood" {
  var tank = embers_tank(1)
  keep_until(edit tank, one_lily, now => now.can_court())
  tank.court()
  keep_until(edit tank, one_lily, now => (now.falls.get(:stale_water) else 0) >= 20)
  (stale, all) = (tank.falls[:stale_water], tank.falls.values().sum())
  expect advise(tank, :gentle)
    == "Each egg needs a minute in the nest. Stale water caused {stale} of {all} falls. {cure}"
}

test "his raft keeps breaking only from the thirteenth bubble, which makes half of one" {
  (blown, line) = each(
    (12, "He's blowing a raft for his eggs. Float some leaves to shelter it."),
    (13, "His raft keeps breaking. Try a leaf, or less current."),
  )

  roof = shelter_of(:strong, [(:lily, 490)])
  var tank = embers_tank(1), seen = Set<Int>()
  while seen.size < blown {
    tank.tick(roof)
    for id, _ in tank.nest.bubbles { seen.add(id) }
  }

  while tank.time <= 20 * second or tank.nest.bubbles.size == blown {
    tank.tap(Point { x: if tank.time / second % 4 < 2 { 850 * mm } else { 50 * mm }, y: 300 * mm })
    tank.tick(roof)
  }

  expect tank.nest.bubbles.all((id, _) => seen.has(id)) and advise(tank, :strong) == line
}

fn line_after(tank: Tank) -> Text {
  report(Brood { hatched: tank.nest.census().hatched, sons: [] }, tank)
}

test "after a brood, the line blames what lost the most eggs, and not what dropped the most" {
  tank = raised_under_a_lily(1)
  expect blame(tank.falls) == "Stale water caused 37 of 62 falls. {cure}"
  expect line_after(tank)
    == "13 of 30 eggs hatched. The current cost 9 eggs. Frogbit to the left of the raft calms it."
}

test "missed catches are blamed when they tie with old age" {
  expect line_after(raised_under_a_lily(3))
    == "16 of 30 eggs hatched. Missed catches cost 6 eggs. Mending and calls keep him from new eggs. A young, sheltered raft needs least mending, but even then a few may get past him."
}

// This is `raised` with every leaf, but during the brood he's called away each second until the
// tank is `called_until` seconds old.
fn well_kept(seed: Int, called_until: Int) -> Tank {
  best = shelter_of(:steady, [(:lily, 490), (:almond, 490), (:frogbit, 370)])
  var tank = embers_tank(seed)
  while tank.stage() != :finished {
    tank.court()
    feed_if_wanted(edit tank, best)
    if tank.is_brooding() and tank.time < called_until * second and tank.time % second == 0 {
      tank.tap(Point { x: if tank.time / second % 2 == 0 { 850 * mm } else { 750 * mm }, y: 0 })
    }

    tank.tick(best)
  }

  tank
}

test "a keeper who has left nothing undone is told why catches were missed, and that some will be" {
  set_time_limit(120s)
  for called_until in [0, 25, 45] {
    lines = List.filled_by(4, seed => line_after(well_kept(seed, called_until)))
    about_catches = lines.filter(line => line.contains("Missed catches cost"))
    expect not about_catches.is_empty()
    for line in about_catches {
      expect line.contains("Mending and calls keep him") and line.contains("even then a few may")
    }
  }
}

test "the cure for a father who was never fed is food" {
  expect line_after(raised_under_a_lily(1, feeds: false, court_from: 35))
    == "3 of 30 eggs hatched. Stale water cost 16 eggs. He was hungry, so feed him sooner."
}

test "the advice about stale water waits until it's under 45% fresh" {
  var tank = embers_tank(1)
  for fresh in [59, 45, 44] {
    keep_until(edit tank, shelter_of(:off, []), now => 100 - now.water.staleness() == fresh)
    expect advise(tank, :off).starts_with("The water is stale.") == (fresh == 44)
  }
}
