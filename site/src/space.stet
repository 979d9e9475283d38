// The tank's measures. The rules count in whole numbers, so that they can be proved and a run can
// be repeated exactly. Lengths are in hundredths of a millimeter, and times are in ticks.

pub const mm = 100
pub const second = 60

pub const tank_width = 900 * mm
pub const tank_depth = 380 * mm

// x runs from the left glass, where the filter is. y runs down from the surface.
pub data Point { x: Int = 0, y: Int = 0 }

pub fn Point.moved(self, across: Int, down: Int) -> Point { Point { x: @x + across, y: @y + down } }

pub fn Point.distance_to(self, other: Point) -> Int {
  (across, down) = (F64(other.x - @x), F64(other.y - @y))
  (across * across + down * down).sqrt().to_int_clamped(0, 10 * tank_width)
}

// Says whether a fish whose mouth is here can touch something without swimming.
pub fn Point.reaches(self, other: Point) -> Bool {
  // The claims about his help all rest on this, so it has one of its own.
  claim result
    == (@x - 14 * mm <= other.x <= @x + 14 * mm and @y - 14 * mm <= other.y <= @y + 14 * mm)

  (other.x - @x).abs() <= 14 * mm and (other.y - @y).abs() <= 14 * mm
}

expect Point { x: 100, y: 500 }.distance_to(Point { x: 400, y: 100 }) == 500
expect Point {}.reaches(Point { x: -14 * mm, y: 14 * mm })
expect not Point {}.reaches(Point { x: -15 * mm }) and not Point {}.reaches(Point { y: 15 * mm })
