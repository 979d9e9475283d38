// How bubbles float, cling, age and pop.
import ./egg_rules { has_just_fallen }
import ./losses { Fall, PopReason }
import ./nest { Nest }
import ./shelter { Shelter }
import ./space { Point, mm, second, tank_width }
import ./traits { BubbleSize }
import ./water { Water, harmless_staleness }

pub data Pop { at: Point, reason: PopReason, eggs: Int }

const rising_speed = 70 * mm / second
const natural_wear = 100

// He couldn't reach a bubble that was piled higher than this above the water.
const greatest_height = 11 * mm

// Says that no bubble has appeared, and that the only thing to have happened to the eggs is that
// those whose bubbles have gone are sinking.
pub spec fn only_dropped(before: Nest, after: Nest) -> Bool {
  none_appeared = every id, _ in after.bubbles { before.bubbles.has(id) }
  none_appeared and after.eggs.size == before.eggs.size and every i, egg in before.eggs {
    if egg.place is :in_nest(id) and not after.bubbles.has(id) {
      has_just_fallen(after.eggs[i]) and after.eggs[i].growth == egg.growth
    } else {
      after.eggs[i] == egg
    }
  }
}

// Says that every bubble that's left has lost at least this much film.
pub spec fn has_thinned(before: Nest, after: Nest, amount: Int) -> Bool {
  every id, bubble in before.bubbles {
    if after.bubbles.get(id) is some(left) { left.film <= bubble.film - amount }
  }
}

// Says that a bubble here is between the panes, and isn't piled up beyond his reach.
spec fn is_in_bounds(at: Point) -> Bool { 0 <= at.x <= tank_width and at.y >= -14 * mm }

spec fn all_in_bounds(nest: Nest) -> Bool {
  every _, bubble in nest.bubbles { is_in_bounds(bubble.at) }
}

// Moves every bubble for one tick.
pub fn float(edit nest: Nest, shelter: Shelter) {
  claim nest.eggs == old nest.eggs
  claim every id: Int {
    nest.bubbles.get(id)?.film == (old nest).bubbles.get(id)?.film
  }

  claim all_in_bounds(nest)

  radius = nest.size.radius
  centers = nest.bubbles.map((_, bubble) => bubble.at)
  for i, id in nest.bubbles.keys() {
    invariant every done in (old nest).bubbles.keys()[..i] {
      nest.bubbles.get(done) is some(bubble) and is_in_bounds(bubble.at)
    }

    at = centers[i]
    (pull, neighbors) = cling(at, centers, radius)
    carry = if shelter.is_covered(at.x) { 0 } else { drift(at, nest.size, neighbors, shelter) }
    x = (at.x + pull.x + carry).clamp(radius, tank_width - radius)
    y = max(at.y + pull.y - lift(at, radius, shelter), -greatest_height)
    nest.move_bubble(id, Point { x, y })
  }
}

// Bubbles that overlap push apart, and those that nearly touch draw together. Returns the sum of
// those moves for one bubble, and how many others it clings to.
fn cling(at: Point, centers: [Point], radius: Int) -> (Point, Int) {
  range = 3 * radius
  var pull = Point {}, neighbors = 0
  for other in centers {
    (across, down) = (other.x - at.x, other.y - at.y)
    if across > range or across < -range { continue }
    distance = at.distance_to(other)
    if distance == 0 or distance > range { continue }

    gap = distance - 2 * radius
    step = if gap < 0 { gap / 5 } else { gap / 60 }
    pull = pull.moved(step * across / distance, step * down / distance)
    neighbors += 1
  }

  (pull, neighbors)
}

fn drift(at: Point, size: BubbleSize, neighbors: Int, shelter: Shelter) -> Int {
  shelter.current_at(at.x) * size.drag / (7 * (2 + neighbors))
}

// A bubble settles at the surface, or just beneath a leaf.
fn lift(at: Point, radius: Int, shelter: Shelter) -> Int {
  level = if shelter.is_covered(at.x) { radius + 12 * mm } else { 0 }
  settling_time = if at.y < level { second / 2 } else { second }
  ((at.y - level) / settling_time).clamp(-rising_speed, rising_speed)
}

// Returns how much film a bubble at x loses in a tick, and what takes the most of it. `staleness`
// is a percentage.
pub fn wear_at(x: Int, size: BubbleSize, shelter: Shelter, staleness: Int) -> (Int, PopReason) {
  claim if x <= tank_width { result.0 > 0 }

  by_current = shelter.current_at(x) * size.drag * 2
  by_water = max(staleness - harmless_staleness, 0) * 8
  total = natural_wear + by_current + by_water
  reason: PopReason = if max(by_current, by_water) <= natural_wear {
    :age
  } else if by_current > by_water {
    :current
  } else {
    :stale_water
  }

  (if shelter.is_steeped(x) { total * 2 / 3 } else { total }, reason)
}

pub proof fn water_warns_of_its_wear(water: Water, x: Int, size: BubbleSize, shelter: Shelter) {
  spec here = wear_at(x, size, shelter, water.staleness())
  spec in_fresh_water = wear_at(x, size, shelter, 0)

  // Water that gives no warning costs a bubble nothing, and is never blamed for a fall.
  claim water.wears_bubbles() or (here == in_fresh_water and here.1 != :stale_water)

  // There's no false alarm, however the bubble is sheltered.
  claim if water.wears_bubbles() { here.0 > in_fresh_water.0 }
}

// Ages every bubble by a tick, and returns those that popped.
pub fn age(edit nest: Nest, shelter: Shelter, staleness: Int) -> List<Pop> {
  claim only_dropped(old nest, nest)
  claim if all_in_bounds(old nest) { has_thinned(old nest, nest, 1) }

  // An egg's fall is put down to whatever was wearing its own bubble most.
  claim every i, egg in old nest.eggs {
    if egg.place is :in_nest(id) and not nest.bubbles.has(id) {
      x = (old nest).bubbles[id].at.x
      nest.eggs[i].last_fall == Fall { reason: wear_at(x, nest.size, shelter, staleness).1, x }
    }
  }

  var pops = List<Pop>()
  bubbles = copy nest.bubbles
  for id, bubble in bubbles {
    invariant only_dropped(old nest, nest)
    invariant every other, was in old nest.bubbles {
      if _rest.has(other) {
        nest.bubbles.get(other) == was
      } else if is_in_bounds(was.at) and nest.bubbles.get(other) is some(left) {
        left.film < was.film
      }
    }

    (amount, reason) = wear_at(bubble.at.x, nest.size, shelter, staleness)
    if nest.wear(id, amount, reason) is some(eggs) {
      pops.push(Pop { at: bubble.at, reason, eggs })
    }
  }

  pops
}

spec fn blames_drips(before: Nest, after: Nest) -> Bool {
  every i, egg in before.eggs {
    if egg.place is :in_nest(id) and not after.bubbles.has(id) {
      after.eggs[i].last_fall == Fall { reason: :drip, x: before.bubbles[id].at.x }
    }
  }
}

// Lands a drip from the lid at x, and returns the bubbles that it burst.
pub fn splash(edit nest: Nest, shelter: Shelter, x: Int) -> List<Pop> {
  claim only_dropped(old nest, nest)
  claim has_thinned(old nest, nest, 0)
  claim blames_drips(old nest, nest)

  var pops = List<Pop>()
  if shelter.is_roofed(x) { return pops }
  for id, bubble in copy nest.bubbles {
    invariant only_dropped(old nest, nest) and blames_drips(old nest, nest)
    invariant every other, left in nest.bubbles { (old nest).bubbles.get(other)?.at == left.at }

    is_hit = (bubble.at.x - x).abs() <= nest.size.radius + nest.size.splash
    if not is_hit or shelter.is_roofed(bubble.at.x) { continue }
    if nest.wear(id, bubble.film, :drip) is some(eggs) {
      pops.push(Pop { at: bubble.at, reason: :drip, eggs })
    }
  }

  pops
}
