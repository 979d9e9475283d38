// The water's freshness, and the food that floats in it.
import ./shelter { Flow }
import ./space { Point, mm, second, tank_depth, tank_width }

const flakes_in_a_pinch = 5
const most_flakes = 15
const floating_time = 9 * second
const flake_speed = 22 * mm / second

// Staleness changes slowly, so it's kept in thousandths of a percent. The rates are for a tick.
const percent = 1000
const fouling_rate = 12
const clearing_rate = 25

// Water wears bubbles once it's staler than this percentage.
pub const harmless_staleness = 40

pub data Flake { at: Point, age: Int }

pub type Water { foulness: Int = 20 * percent, pub readonly flakes: List<Flake> = [] }
  claim 0 <= @foulness <= 100 * percent

pub fn Water.new() -> Water { Water {} }

// Returns a percentage.
pub fn Water.staleness(self) -> Int { @foulness / percent }

pub fn Water.wears_bubbles(self) -> Bool {
  // That's when its gauge reads 59% fresh or under.
  claim result == (100 - @staleness() <= 59)

  @staleness() > harmless_staleness
}

// The gauge warns as soon as the water wears bubbles, but the advice waits until it's staler than
// Gentle leaves it. Every tank starts on Gentle, where that advice would crowd out the rest.
pub fn Water.is_stale_enough_for_advice(self) -> Bool { @staleness() > settled_staleness(:gentle) }

// With no leftovers, the water settles at this percentage.
table settled_staleness(flow: Flow) -> Int {
  :off    => 100
  :gentle => 55
  :steady => 30
  :strong => 0
}

pub fn Water.can_feed(self) -> Bool { @flakes.size + flakes_in_a_pinch <= most_flakes }

// Scatters a pinch of flakes around x. They differ in age so that they don't all sink together.
pub fn Water.feed(edit self, x: Int) {
  if not @can_feed() { return }
  for i in 0..flakes_in_a_pinch {
    at = Point { x: (x + (i - 2) * 22 * mm).clamp(0, tank_width) }
    @flakes.push(Flake { at, age: i * 3 % flakes_in_a_pinch * second })
  }
}

pub fn Water.remove_flake(edit self, index: Int) { _ = @flakes.remove(index) }

// Gives these flakes as they are a tick later, without any that have reached the bottom.
pub spec fn after_drifting(flakes: [Flake]) -> [Flake] {
  flakes.map(drifted).filter(flake => flake.at.y < tank_depth)
}

fn drifted(flake: Flake) -> Flake {
  sunk = if flake.age >= floating_time { flake_speed } else { 0 }
  Flake { at: flake.at.moved(0, sunk), age: flake.age + 1 }
}

// Lets a tick pass. A flake that reaches the bottom rots there.
pub fn Water.tick(edit self, flow: Flow) {
  claim @flakes == after_drifting(old @flakes)

  for edit flake in @flakes {
    flake.age += 1
    if flake.age > floating_time { flake.at.y += flake_speed }
  }

  rot = @flakes.count(flake => flake.at.y >= tank_depth) * 6 * percent
  @flakes.retain(flake => flake.at.y < tank_depth)

  settling = (settled_staleness(flow) * percent - @foulness).clamp(-clearing_rate, fouling_rate)
  @foulness = (@foulness + settling + rot).clamp(0, 100 * percent)
}
