// The keeper's call: where a tap on the glass brings him, and how long it lasts.
import ./space { Point, mm, second, tank_depth, tank_width }

pub const calling_time = 5 * second

// The sand banks up a little above the bottom. This is how far down `draw_sand` puts its edge, in
// millimeters, at every 100 mm from the left glass.
const sand_edge = [362, 360, 364, 369, 371, 368, 364, 361, 360, 364]

pub data Call { at: Point, ticks_left: Int = calling_time }

// Returns the call that a tap makes, or none if it's above the water.
pub fn Call.of(tap: Point) -> Call? {
  claim (result is none) == (tap.y < 0)

  // He's never called to a place that he can't swim to, and always has his five seconds.
  claim if result is some(call) {
    0 <= call.at.x <= tank_width and 0 <= call.at.y <= tank_depth and call.ticks_left == 5 * second
  }

  // Clear of the sand's edge, the spot is the tap's own in the water, and the bottom on the sand.
  claim if 0 <= tap.x <= tank_width and 0 <= tap.y < 360 * mm { result?.at == tap }
  claim if 0 <= tap.x <= tank_width and tap.y >= 371 * mm {
    result?.at == Point { x: tap.x, y: tank_depth }
  }

  if tap.y < 0 { return none }

  // A finger may slip just past the picture's side as it lifts.
  x = tap.x.clamp(0, tank_width)
  Call { at: Point { x, y: if tap.y >= sand_at(x) { tank_depth } else { tap.y } } }
}

fn sand_at(x: Int) -> Int {
  gap = 100 * mm
  left = min(x / gap, sand_edge.size - 2)
  sand_edge[left] * mm + (sand_edge[left + 1] - sand_edge[left]) * mm * (x - left * gap) / gap
}

// Returns the call, or none if its time has run out or a fish with his mouth here has answered it.
pub fn Call.unless_over(self, mouth: Point) -> Call? {
  if @ticks_left <= 0 or mouth.reaches(@at) { none } else { self }
}
