// These cover any two places in the tank, and the bubbles above it.
type Across = Int where -tank_width <= it <= tank_width
type Down = Int where -2 * tank_depth <= it <= 2 * tank_depth

test "a distance is the straight line's, rounded down" (
  x: u16,
  y: u16,
  across: Across,
  down: Down,
) {
  distance = Point { x, y }.distance_to(Point { x: x + across, y: y + down })
  expect distance.pow(2) <= across.pow(2) + down.pow(2) < (distance + 1).pow(2)
}
