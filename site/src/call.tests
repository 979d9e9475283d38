import random
import ./helpers { embers_tank, feed_if_wanted, one_lily }
import ./shelter { Shelter }
import ./tank { Tank }

fn spot(x: Int, y: Int) -> Point { Point { x: x * mm, y: y * mm } }

fn run(edit tank: Tank, ticks: Int) {
  for _ in 0..ticks { tank.tick(Shelter()) }
}

// Returns how many more ticks the call lasts.
fn see_out(edit tank: Tank) -> Int {
  start = tank.time
  while tank.call is not none { tank.tick(Shelter()) }
  tank.time - start
}

fn is_about_a_second_and_a_half(ticks: Int) -> Bool { 80 <= ticks <= 105 }

test "he comes to a tap before he blows a bubble, and then goes back to work" {
  var tank = embers_tank(1)
  tank.tap(spot(700, 300))
  expect tank.call?.at == spot(700, 300) and tank.next_errand().job == :come
  expect is_about_a_second_and_a_half(see_out(edit tank))
  expect tank.father.at.reaches(spot(700, 300)) and tank.nest.next_id == 0
  expect tank.next_errand().job == :mend
}

test "a second tap turns him round, and he never goes back for the first" {
  var tank = embers_tank(1)
  tank.tap(spot(700, 300))
  run(edit tank, second / 2)
  tank.tap(spot(200, 300))
  expect tank.call == Call { at: spot(200, 300), ticks_left: 5 * second }
  _ = see_out(edit tank)
  expect tank.father.at.reaches(spot(200, 300))
  for _ in 0..5 * second {
    tank.tick(Shelter())
    expect tank.errand.job != :come and tank.father.at.x < 650 * mm
  }
}

test "a tap on the sand calls him to the bottom there" {
  var tank = embers_tank(1)
  tank.tap(spot(200, each(365, 380, 429)))
  expect tank.call?.at == spot(200, 380)
  expect is_about_a_second_and_a_half(see_out(edit tank))
  expect tank.father.at.reaches(spot(200, 380))
}

expect Call.of(spot(400, 369))?.at == spot(400, 369)
expect Call.of(spot(-2, 0))?.at == spot(0, 0) and Call.of(spot(902, 366))?.at == spot(900, 380)

test "a tap above the water makes no call, and ends none" {
  var tank = embers_tank(1)
  if each(true, false) { tank.tap(spot(700, 300)) }
  before = copy tank.call
  tank.tap(Point { x: 420 * mm, y: -1 })
  expect tank.call == before
}

test "a tap where he already is just ends the last call" {
  var tank = embers_tank(1)
  tank.tap(spot(435, 150))
  expect tank.call is not none
  tank.tap(spot(434, 136))
  expect tank.call is none and tank.next_errand().job == :mend
}

test "with an empty belly he's still short of a far spot when its five seconds are up" {
  var tank = embers_tank(1)
  run(edit tank, 60 * second)
  while tank.father.at.x > 60 * mm or tank.father.air < 12 * second {
    tank.tap(spot(30, 190))
    run(edit tank, 1)
  }

  from = copy tank.father.at
  tank.tap(from.moved(800 * mm, 0))
  expect tank.father.belly_percent() == 0 and see_out(edit tank) == 5 * second

  // He eases up to about 85 mm a second, and takes a fifth of a second to turn round.
  expect 400 * mm < tank.father.at.x - from.x <= 5 * 88 * mm
}

test "he breaks off a call to breathe, and its time runs on" {
  var tank = embers_tank(1)
  while not tank.father.needs_air() { run(edit tank, 1) }
  tank.tap(spot(450, 380))
  start = tank.time
  while tank.father.needs_air() {
    run(edit tank, 1)
    expect tank.errand.job == :breathe
  }

  expect tank.call?.ticks_left == 5 * second - (tank.time - start)
  _ = see_out(edit tank)
  expect tank.father.at.reaches(spot(450, 380))
}

test "led about through a whole brood, he comes unless he needs air, and never any faster" {
  set_time_limit(120s)
  gap = each(1, 20, 400)
  var tank = embers_tank(1), rng = random.new(gap), breaths = 0, stages = Set<Text>()
  while tank.time < 200 * second {
    tank.court()
    feed_if_wanted(edit tank, one_lily)

    // He gets a rest now and then, or he'd never have a raft.
    if tank.time / (20 * second) % 2 == 1 and rng.below(gap) == 0 {
      tank.tap(spot(rng.between(0, 900), rng.between(0, 430)))
    }

    (before, is_called, carried) = (copy tank.father, tank.call is not none, tank.nest.carried())
    tank.tick(one_lily)
    if before.needs_air() {
      expect tank.errand.job == :breathe
      if not tank.father.needs_air() { breaths += 1 }
    } else if is_called {
      expect tank.errand.job == :come and tank.nest.carried() == carried

      // He may have been going faster already, since he climbs for air while he swims across.
      pace = max(220 * mm / second * before.vigor() / 100, Point {}.distance_to(before.velocity))
      expect before.at.distance_to(tank.father.at) <= pace + 1
      stages.add(tank.stage().name)
    }
  }

  expect breaths >= 8 and stages.has("guarding") and stages.has("finished")
}
