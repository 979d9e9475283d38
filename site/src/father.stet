// The father's body: where he is, how he swims, and his air and appetite.
import ./shelter { Shelter }
import ./space { Point, mm, second, tank_depth, tank_width }

const full_breath = 24 * second
const full_belly = 60 * second

// He turns for the surface while he has this much more air than the climb will take.
const spare_air = 3 * second
pub const climbing_speed = 180 * mm / second
const top_speed = 220 * mm / second

// `at` is his mouth. Air and food are counted in the ticks that they'll last, and `pause` in the
// ticks until his mouth can do something else.
pub type Father {
  pub readonly at: Point,
  pub readonly velocity: Point = Point {},
  pub readonly air: Int = full_breath,
  belly: Int = full_belly,
  pause: Int = 0,
}
  claim 0 <= @at.x <= tank_width and 0 <= @at.y <= tank_depth
  claim 0 <= @belly <= full_belly
  // He never runs out of air, because he always has enough to reach the surface.
  claim 0 < @air <= full_breath and @air * climbing_speed > @at.y

pub fn Father.new() -> Father { Father { at: Point { x: 420 * mm, y: 150 * mm } } }

pub fn Father.needs_air(self) -> Bool {
  // He never leaves it past his last three seconds, and never stops work with six still in hand.
  claim if result { @air < 6 * second } else { @air > 3 * second }

  (@air - spare_air) * climbing_speed <= @at.y
}

pub fn Father.air_percent(self) -> Int { @air * 100 / full_breath }

pub fn Father.belly_percent(self) -> Int { @belly * 100 / full_belly }

pub fn Father.is_hungry(self) -> Bool { @belly_percent() < 30 }

// A hungry father swims more slowly and blows thinner bubbles. This is a percentage of his best.
pub fn Father.vigor(self) -> Int { min(40 + @belly_percent() * 2, 100) }

pub fn Father.is_ready(self) -> Bool { @pause == 0 }

// Spends a tick on a job that keeps his mouth busy for a while.
pub fn Father.pause_for(edit self, ticks: Int) {
  proved require not @needs_air()

  @air -= 1
  @pause = ticks
}

// Spends a tick swimming toward something other than air.
pub fn Father.swim_toward(edit self, target: Point) {
  proved require not @needs_air()

  @steer_toward(target)
  @at = inside_tank(@at.moved(@velocity.x, @velocity.y.clamp(-top_speed, top_speed)))
  @air -= 1
  @digest()
}

// This lets a claim say that he swam.
pub fn Father.after_swimming(self, target: Point) -> Father {
  var father = self
  if not father.needs_air() { father.swim_toward(target) }
  father
}

// Spends a tick going up for air. He makes for open water, but at his last gasp he'll push up
// under a leaf. In stale water his gills help less, so a breath doesn't last as long.
pub fn Father.go_up_for_air(edit self, shelter: Shelter, staleness: Int) {
  claim @at.y == max(old @at.y - climbing_speed, 0)

  // Once he needs air, he goes on needing it until he has breathed at the surface.
  claim if old @needs_air() and not @needs_air() { @at.y == 0 and @air > old @air }

  @steer_toward(Point { x: shelter.open_water_near(@at.x), y: @at.y })
  @velocity.y = -min(@at.y, climbing_speed)
  at = inside_tank(@at.moved(@velocity.x, @velocity.y))
  can_gulp = at.y == 0 and (not shelter.is_covered(at.x) or @air <= second)
  @at = at
  @air = if can_gulp { full_breath * (200 - staleness.clamp(0, 100)) / 200 } else { @air - 1 }
  @digest()
}

// Spends a tick blowing bubbles, which takes some of his own air.
pub fn Father.puff(edit self) {
  proved require not @needs_air()

  @air -= second / 2
  @pause = second / 2
  @digest()
}

pub fn Father.eat_flake(edit self) {
  proved require not @needs_air()

  @belly = min(@belly + full_belly / 6, full_belly)
  @pause_for(second * 3 / 4)
}

// He slows as he arrives, and eases into each change of course.
fn Father.steer_toward(edit self, target: Point) {
  distance = max(@at.distance_to(target), 1)
  speed = min(top_speed * @vigor() / 100, distance / 9)
  across = (target.x - @at.x) * speed / distance
  down = (target.y - @at.y) * speed / distance
  @velocity = @velocity.moved((across - @velocity.x) / 6, (down - @velocity.y) / 6)
}

fn Father.digest(edit self) {
  @belly = max(@belly - 1, 0)
  @pause = max(@pause - 1, 0)
}

fn inside_tank(at: Point) -> Point {
  Point { x: at.x.clamp(0, tank_width), y: at.y.clamp(0, tank_depth) }
}
