import ./nest { Bubble }
import ./space { tank_width }

const start = Father().at

fn errand(job: Job, urgency: Int, centimeters: Int) -> Errand {
  Errand { job, at: start.moved(centimeters * 10 * mm, 0), urgency }
}

fn jobs_for(nest: Nest) -> List<(Job, Int)> {
  errands(Father(), nest, [], 0, none).map(found => (found.job, found.urgency))
}

test "an urgent job wins, unless it's too far away" {
  near = errand(:mend, 40, 5)
  expect choose(Father(), [near, errand(:catch_egg, 70, 34)], start).job == :catch_egg
  expect choose(Father(), [near, errand(:catch_egg, 70, 36)], start).job == :mend
}

test "he keeps watch when there's nothing to do" {
  expect choose(Father(), [], start).job == :watch
}

test "he leaves an egg that's at his lips to go for air" {
  var fish = Father()
  while not fish.needs_air() { fish.swim_toward(start) }
  expect choose(fish, [errand(:rescue_egg, 1000, 0)], start).job == :breathe
}

test "a deeper egg is more urgent, and a lost one is left alone" {
  var brood = Nest(:fine)
  brood.lay(Point {})
  brood.lay(Point { y: tank_depth / 2 })
  brood.lay(Point { y: tank_depth })
  brood.age_eggs(0)
  expect jobs_for(brood) == [(:catch_egg, 65), (:catch_egg, 72), (:rescue_egg, 80), (:mend, 60)]
  for _ in 0..20 * second { brood.age_eggs(0) }
  expect jobs_for(brood) == [(:mend, 60)]
}

test "an egg on the bottom grows more urgent as its time runs out" {
  var brood = Nest(:fine)
  brood.lay(Point { y: tank_depth })
  for _ in 0..8 * second { brood.age_eggs(0) }
  expect jobs_for(brood) == [(:rescue_egg, 88), (:mend, 60)]
}

test "with a full mouth he catches no more, and needs a bubble above all" {
  var brood = Nest(:huge)
  for i in 0..5 {
    brood.lay(start)
    _ = brood.pick_up(i, start)
  }

  expect jobs_for(brood) == [(:mend, 100)]
  brood.add_bubble(Bubble { at: Point {} })
  expect jobs_for(brood) == [(:tuck_egg, 70), (:mend, 58)]
}

test "a call from the far corner beats the most urgent job there is, right at his mouth" {
  var fish = Father(), brood = Nest(:huge)
  for _ in 0..5 * second { fish.swim_toward(Point { y: 50 * mm }) }
  brood.lay(fish.at)
  expect brood.pick_up(0, fish.at)
  corner = Point { x: tank_width, y: tank_depth }
  found = errands(fish, brood, [], fish.at.x, corner)
  expect pull_of(:mend, fish, found) >= 99 and pull_of(:come, fish, found) == 100
  expect choose(fish, found, start) is Errand { job: :come, at, .. } and at == corner
}

test "he ignores food when he's full" {
  flakes = [Flake { at: start, age: 0 }]
  var fish = Father()
  expect meals(fish, flakes) == []
  for _ in 0..12 * second { fish.swim_toward(start) }
  expect meals(fish, flakes).map(meal => meal.urgency) == [55]
}

test "a job pulls as hard as its best errand" {
  found = [errand(:catch_egg, 70, 30), errand(:catch_egg, 65, 10), errand(:mend, 20, 25)]
  expect Job.all.map(job => pull_of(job, Father(), found)) == [0, 0, 55, 0, 0, 0, 0, 0]
}
