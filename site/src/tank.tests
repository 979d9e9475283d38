import ./advice { report }
import ./family { Brood, Family }
import ./helpers { feed_if_wanted, one_lily, raised, shelter_of }
import ./logbook { Entry }
import ./losses { Fall, Reason }
import ./shelter { Flow, Plant }
import ./space { tank_depth }
import ./traits { BubbleSize, Shape, Site }

const fine_mound = Traits { size: :fine, site: :middle, shape: :mound }
const huge_twins = Traits { size: :huge, site: :middle, shape: :twins }

// He builds in bare, still water, whatever shelter the test then gives his brood.
fn courted(inherited: Traits, seed: Int) -> Tank {
  var tank = Tank(inherited, seed)
  while not tank.can_court() { tank.tick(shelter_of(:off, [])) }
  tank.court()
  tank
}

fn average_hatch(inherited: Traits, arranged: Shelter, feeds: Bool = true) -> Int {
  tanks = [1, 2, 3].map(seed => raised(courted(inherited, seed), arranged, feeds: feeds))
  tanks.sum(tank => tank.nest.census().hatched) / 3
}

test "the female won't come until there's half a raft" {
  var tank = Tank(huge_twins, 1)
  tank.court()
  expect tank.stage() == :building
  expect courted(huge_twins, 1).nest.bubbles.size == 10
}

test "she lays five batches of six, however often she's invited" {
  var tank = courted(huge_twins, 1), laid = List<Int>()
  for _ in 0..2 * second { tank.tick(Shelter()) }
  for _ in 0..7 {
    laid.push(tank.nest.eggs.size)
    tank.court()
    for _ in 0..4 * second { tank.tick(Shelter()) }
  }

  expect laid == [0, 6, 12, 18, 24, 30, 30] and tank.stage() == :guarding
}

test "fine bubbles need calm water, and huge ones need a roof" {
  set_time_limit(120s)
  calm = shelter_of(:steady, [(:frogbit, 370), (:frogbit, 395), (:almond, 490)])
  roof = shelter_of(:steady, [(:lily, 375), (:lily, 605), (:almond, 490)])
  expect average_hatch(fine_mound, calm) >= average_hatch(fine_mound, roof) + 10
  expect average_hatch(huge_twins, roof) >= average_hatch(huge_twins, calm) + 10
}

test "a father who is never fed raises fewer" {
  roof = shelter_of(:steady, [(:lily, 375), (:lily, 605), (:almond, 490)])
  expect average_hatch(huge_twins, roof) >= average_hatch(huge_twins, roof, feeds: false) + 5
}

test "every fall from the nest is put down to a cause" {
  var tank = courted(huge_twins, 1), seen = 0
  for _ in 0..60 * second {
    before = copy tank.nest.eggs
    tank.tick(Shelter())
    for i, was in before {
      if was.place is not :sinking(_) and tank.nest.eggs[i].place is :sinking(_) { seen += 1 }
    }
  }

  expect tank.falls.values().sum() == seen
  expect tank.falls[:drip] > seen / 2
}

// The counts are in the order of Reason. No fall from the nest is a missed catch, so the first
// is 0.
fn falls_by_reason(tank: Tank) -> List<Int> {
  Reason.all.map(reason => tank.falls.get(reason) else 0)
}

// This follows each egg from outside the tank, and takes its reason from the count of falls.
test "an egg's last fall has the cause that was counted, and the place that it sank from" {
  set_time_limit(120s)
  var tank = courted(Traits { size: :large, site: :middle, shape: :mound }, 1)
  var seen = Set<Reason>()
  while tank.stage() != :finished {
    (before, counted) = (copy tank.nest.eggs, falls_by_reason(tank))
    feed_if_wanted(edit tank, one_lily)
    tank.tick(one_lily)
    counts = falls_by_reason(tank)
    risen = Reason.all.filter(reason => counts[Int(reason)] != counted[Int(reason)])
    for i, egg in tank.nest.eggs {
      if egg.place is :sinking(at) and before.get(i)?.place is not some(:sinking(_)) {
        reason = egg.last_fall.reason
        expect if i < before.size { risen.has(reason) } else { reason == :missed }
        expect egg.last_fall.x == at.x
        seen.add(reason)
      } else {
        expect egg.last_fall == before[i].last_fall
      }
    }
  }

  expect seen.size == 5
}

// Puts a loose egg in a new bubble at x millimeters, as if he had caught it and tucked it in.
fn tuck_at(edit nest: Nest, index: Int, x: Int, film: Int = fresh_film) {
  (id, at) = (nest.next_id, Point { x: x * mm })
  nest.add_bubble(Bubble { at, film })
  loose = nest.eggs[index].loose_at() else panic("the egg is loose")
  expect nest.pick_up(index, loose) and nest.tuck(id, at)
}

test "an egg that falls twice is put down to its second fall, unless it hatches after all" {
  var tank = courted(huge_twins, 1), nest = Nest(:huge)
  for i in 0..clutch {
    nest.lay(Point { x: 490 * mm })
    tuck_at(edit nest, i, if i == 0 { 200 } else { 490 })
  }

  expect raft.splash(edit nest, Shelter(), 200 * mm).size == 1
  tuck_at(edit nest, 0, 650, film: 1)
  expect raft.age(edit nest, shelter_of(:off, []), 0).size == 1
  is_saved = each(false, true)
  if is_saved { tuck_at(edit nest, 0, 300) }

  // The current carries it away from where it fell.
  for _ in 0..60 * second { nest.age_eggs(10) }
  tank.nest = nest
  line = report(Brood { hatched: nest.census().hatched, sons: [] }, tank)
  if is_saved {
    expect line == "30 of 30 eggs hatched." and tank.losses().falls == []
  } else {
    expect line == "29 of 30 eggs hatched. Old age cost 1 egg. An almond leaf makes bubbles last."
    expect tank.losses().falls == [Fall { reason: :age, x: 650 * mm }]
  }
}

test "a brood in which none hatched still gets an entry" {
  var tank = courted(huge_twins, 1)
  for _ in 0..clutch { tank.nest.lay(Point { x: 490 * mm }) }
  tank.tick(Shelter())
  for _ in 0..20 * second { tank.nest.age_eggs(0) }
  entry = Entry.of(tank, Family().sire()) else panic("the brood is over")
  expect entry.hatched == 0 and entry.losses.cost(:missed) == 30
}

test "he counts as hungry by his belly at the moment that an egg is lost, and only then" {
  set_time_limit(120s)
  var tank = courted(fine_mound, 1), bellies = List<Int>()
  while tank.stage() != :finished {
    if tank.father.belly_percent() < 10 and tank.water.flakes.is_empty() { tank.feed(Shelter()) }
    tank.tick(Shelter())
    lost = tank.nest.eggs.count(egg => egg.place is :on_bottom(_, 0))
    bellies.grow_by(lost - bellies.size, tank.father.belly_percent())
  }

  expect tank.losses().while_hungry == bellies.count(belly => belly < 30)
  expect 0 < tank.losses().while_hungry < bellies.size
}

test "a brood's shelter leaves out the time before she's brought in and after it's over" {
  set_time_limit(120s)
  bare = shelter_of(:gentle, [])
  var tank = Tank(Traits { size: :huge, site: :middle, shape: :sheet }, 1)
  while tank.time < 120 * second or not tank.can_court() {
    feed_if_wanted(edit tank, bare)
    tank.tick(bare)
  }

  tank.court()
  is_changed = each(true, false)
  while tank.stage() != :finished {
    elapsed = tank.time_since_courting() else panic("she has come")
    shelter = if is_changed and elapsed < 5 * second {
      bare
    } else if is_changed and elapsed >= 80 * second {
      shelter_of(:steady, [(:lily, 490)])
    } else {
      one_lily
    }

    feed_if_wanted(edit tank, shelter)
    tank.tick(shelter)
  }

  expect tank.time_since_courting() is some(length) and 80 * second < length < 155 * second
  for _ in 0..180 * second { tank.tick(bare) }
  expect tank.stints.longest() == one_lily and tank.stints.has_changed() == is_changed
}

test "every kind of father sees a brood to its end, under a keeper who acts at random" {
  set_time_limit(180s)
  inherited = Traits { size: each(BubbleSize.all), site: each(Site.all), shape: each(Shape.all) }
  seed = Int(inherited.size) * 9 + Int(inherited.site) * 3 + Int(inherited.shape)
  var rng = random.new(seed)
  leaves = List.filled_by(rng.below(4), _ => (Plant.all[rng.below(3)], rng.below(900)))
  arranged = shelter_of(Flow.all[rng.below(4)], leaves)
  tank = raised(courted(inherited, seed), arranged, feeds: rng.chance(0.5))
  expect tank.stage() == :finished
  expect tank.nest.bubbles.all((_, bubble) => bubble.at.y.abs() < 100 * mm)
}

test "he brings an egg up to the raft, whether it's sinking or on the sand" {
  (depth, retrieval) = each((100 * mm, Job.catch_egg), (tank_depth, Job.rescue_egg))
  var tank = courted(huge_twins, 1), done = List<Job>()

  // No other eggs come, and he starts on a full breath, so nothing should interrupt him.
  tank.courted_at = none
  tank.father = Father()
  tank.nest.lay(Point { x: 450 * mm, y: depth })
  tank.nest.age_eggs(0)
  while tank.nest.census().in_nest == 0 and tank.time < 60 * second {
    tank.tick(Shelter())
    if done.last() != tank.errand.job { done.push(tank.errand.job) }
  }

  expect done == [retrieval, :tuck_egg] and tank.nest.census().in_nest == 1
}

test "called away, he keeps the two eggs in his mouth, and leaves a third to be lost" {
  var tank = Tank(huge_twins, 1)
  for _ in 0..3 * second { tank.father.swim_toward(Point { x: 420 * mm, y: 340 * mm }) }
  for _ in 0..3 { tank.nest.lay(tank.father.at) }
  tuck_at(edit tank.nest, 0, 420)
  expect raft.splash(edit tank.nest, Shelter(), 420 * mm).size == 1
  expect tank.nest.pick_up(1, tank.father.at) and tank.nest.pick_up(2, tank.father.at)
  while tank.nest.eggs[0].place != :on_bottom(420 * mm, second / 2) { tank.nest.age_eggs(0) }

  // There's room in the raft for the two, and left alone he'd save the third.
  tank.nest.add_bubble(Bubble { at: Point { x: 490 * mm } })
  var left_alone = copy tank
  for _ in 0..second { left_alone.tick(Shelter()) }
  expect left_alone.nest.carried() == 3

  spot = tank.father.at.moved(300 * mm, 0)
  tank.tap(spot)
  while tank.call is not none { tank.tick(Shelter()) }
  expect tank.father.at.reaches(spot) and tank.nest.carried() == 2
  expect tank.losses().falls == [Fall { reason: :drip, x: 420 * mm }]
}

// These were recorded before the page warned of any loss.
test "the same tank, kept in the same way, hatches the same eggs as before" {
  set_time_limit(120s)
  large_mound = Traits { size: :large, site: :middle, shape: :mound }
  calm = shelter_of(:gentle, [(:frogbit, 370), (:almond, 490)])
  roof = shelter_of(:steady, [(:lily, 375), (:lily, 605), (:almond, 490)])
  (inherited, arranged, feeds, hatched, ticks, falls) = each(
    (large_mound, one_lily, true, 13, 7808, [0, 13, 6, 49, 12]),
    (large_mound, shelter_of(:off, [(:lily, 490)]), false, 3, 8188, [0, 10, 0, 53, 0]),
    (huge_twins, roof, true, 25, 7879, [0, 4, 5, 0, 30]),
    (fine_mound, calm, true, 21, 6730, [0, 24, 0, 34, 5]),
  )

  tank = raised(courted(inherited, 1), arranged, feeds: feeds)
  expect tank.nest.census().hatched == hatched and tank.time == ticks
  expect falls_by_reason(tank) == falls
}

test "his bubbles wear faster than in a new tank's water just while the water warns of it" {
  set_time_limit(120s)
  var tank = Tank(huge_twins, 1), warned = List<Bool>()
  for flow in [Flow.gentle, :steady] {
    arranged = shelter_of(flow, [(:almond, 490)])
    for _ in 0..35 * second {
      var refilled = Tank { ..tank, water: Water() }
      is_warning = tank.water.wears_bubbles()
      tank.tick(arranged)
      refilled.tick(arranged)
      expect (tank.nest.bubbles != refilled.nest.bubbles) == is_warning
      if warned.last() != is_warning { warned.push(is_warning) }
    }
  }

  expect warned == [false, true, false]
}

test "the flake that he eats is the one that goes" {
  var tank = Tank(fine_mound, 1)
  while not tank.father.is_hungry() { tank.tick(Shelter()) }

  // The flakes are 22 mm apart from left to right, and the pinch falls to one side of him.
  (offset, nearest) = each((-150 * mm, 4), (150 * mm, 0))
  tank.water.feed(tank.father.at.x + offset)
  var places = tank.water.flakes.map(flake => flake.at.x)
  while tank.father.is_hungry() { tank.tick(Shelter()) }
  eaten = places.remove(nearest)
  expect tank.father.at.reaches(Point { x: eaten })
  expect tank.water.flakes.map(flake => flake.at.x) == places and places.size == 4
}

test "a pinch lands in the middle of the tank, or on the open water that's nearest to it" {
  (arranged, places) =
    each((Shelter(), [406, 428, 450, 472, 494]), (one_lily, [367, 389, 411, 433, 455]))
  var tank = Tank(huge_twins, 1)
  tank.feed(arranged)
  expect tank.water.flakes.map(flake => flake.at) == places.map(x => Point { x: x * mm })
}
