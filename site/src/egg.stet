// One egg, and what time does to it when nobody helps.
import ./space { Point, mm, second, tank_depth, tank_width }

pub const incubation = 60 * second
pub const sinking_speed = 42 * mm / second

// An egg is always in exactly one of these five places. On the bottom it can be saved until its
// `ticks_left` run out, and after that it stays there.
pub type Place =
  | in_nest(bubble: Int)
  | in_mouth
  | sinking(at: Point)
  | on_bottom(x: Int, ticks_left: Int)
  | hatched(at: Point, age: Int)

pub data Egg { place: Place, growth: Int = 0 }

const rescue_time = 8 * second

pub fn Egg.is_hatched(self) -> Bool { @place is :hatched(_, _) }

pub fn Egg.is_lost(self) -> Bool { @place is :on_bottom(_, ticks_left) and ticks_left <= 0 }

// Returns where he could pick the egg up, or none if it doesn't need his help or is past it.
pub fn Egg.loose_at(self) -> Point? {
  match @place {
    :sinking(at) => at
    :on_bottom(x, ticks_left) if ticks_left > 0 => Point { x, y: tank_depth }
    else => none
  }
}

// Says how an egg may move in one tick without his help. Nothing here lifts it or lets it hover.
pub spec fn moves_unaided(before: Egg, after: Egg) -> Bool {
  match before.place {
    :in_nest(_) => after.place == before.place or after.is_hatched()
    :in_mouth => after.place == :in_mouth
    :sinking(from) =>
      after.place is :on_bottom(_, _) or (after.place is :sinking(to) and to.y > from.y)
    :on_bottom(_, _) =>
      after.place is :on_bottom(_, _) and (after.is_lost() or not before.is_lost())
    :hatched(_, _) => after.is_hatched()
  }
}

// Lets a tick pass, in which the current carries a sinking egg `drift` to the right.
pub fn Egg.aged(self, drift: Int) -> Egg {
  claim moves_unaided(self, result)

  match @place {
    :in_nest(_) => Egg { ..self, growth: @growth + 1 }
    :in_mouth => self
    :sinking(at) => Egg { ..self, place: sunk(at, drift) }
    :on_bottom(x, ticks_left) => Egg { ..self, place: :on_bottom(x, max(ticks_left - 1, 0)) }
    :hatched(at, age) => Egg { ..self, place: :hatched(at, age + 1) }
  }
}

fn sunk(from: Point, drift: Int) -> Place {
  x = (from.x + drift).clamp(10 * mm, tank_width - 10 * mm)
  y = from.y + sinking_speed
  if y < tank_depth { :sinking(Point { x, y }) } else { :on_bottom(x, rescue_time) }
}
