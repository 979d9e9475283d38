// One egg, and what time does to it when nobody helps.
import ./losses { Fall }
import ./space { Point, mm, second, tank_depth, tank_width }

pub const incubation = 60 * second
pub const sinking_speed = 42 * mm / second

// An egg is always in exactly one of these five places. On the bottom it can be saved until its
// `ticks_left` run out, and after that it stays there.
pub type Place =
  | in_nest(bubble: Int)
  | in_mouth
  | sinking(at: Point)
  | on_bottom(x: Int, ticks_left: Int)
  | hatched(at: Point, age: Int)

pub data Egg { place: Place, growth: Int = 0, last_fall: Fall }

const rescue_time = 8 * second

pub fn Egg.is_hatched(self) -> Bool { @place is :hatched(_, _) }

pub fn Egg.is_lost(self) -> Bool { @place is :on_bottom(_, ticks_left) and ticks_left <= 0 }

// Returns where he could pick the egg up, or none if it doesn't need his help or is past it.
pub fn Egg.loose_at(self) -> Point? {
  match @place {
    :sinking(at) => at
    :on_bottom(x, ticks_left) if ticks_left > 0 => Point { x, y: tank_depth }
    else => none
  }
}

// Says how an egg may move in one tick without his help. Nothing here lifts it or lets it hover.
pub spec fn moves_unaided(before: Egg, after: Egg) -> Bool {
  after.last_fall == before.last_fall and match before.place {
    :in_nest(_) =>
      after.growth == before.growth + 1 and (after.place == before.place or after.is_hatched())
    :in_mouth => after == before
    :sinking(from) => after.growth == before.growth and sinks(from, after)
    :on_bottom(x, ticks_left) => after.growth == before.growth
      and after.place is :on_bottom(new_x, now_left)
      and new_x == x
      and now_left == max(ticks_left - 1, 0)
    :hatched(_, _) => after.is_hatched()
  }
}

// An egg sinks 42 mm a second. Once it gets to the bottom, he has eight seconds to save it.
spec fn sinks(from: Point, after: Egg) -> Bool {
  depth = from.y + 42 * mm / second
  if depth < tank_depth {
    after.place is :sinking(to) and to.y == depth and to.y > from.y
  } else {
    after.place is :on_bottom(_, ticks_left) and ticks_left == 8 * second
  }
}

// Lets a tick pass, in which the current carries a sinking egg `drift` to the right.
pub fn Egg.aged(self, drift: Int) -> Egg {
  claim moves_unaided(self, result)

  match @place {
    :in_nest(_) => Egg { ..self, growth: @growth + 1 }
    :in_mouth => self
    :sinking(at) => Egg { ..self, place: sunk(at, drift) }
    :on_bottom(x, ticks_left) => Egg { ..self, place: :on_bottom(x, max(ticks_left - 1, 0)) }
    :hatched(at, age) => Egg { ..self, place: :hatched(at, age + 1) }
  }
}

fn sunk(from: Point, drift: Int) -> Place {
  x = (from.x + drift).clamp(10 * mm, tank_width - 10 * mm)
  y = from.y + sinking_speed
  if y < tank_depth { :sinking(Point { x, y }) } else { :on_bottom(x, rescue_time) }
}
