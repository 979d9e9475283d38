// All that one tick of the tank may do to an egg. Only claims use this. Here and in moves_unaided,
// the times are written out, so that a slip in one of the code's constants can't change them too.
import ./egg { Egg, moves_unaided }
import ./losses { Fall }
import ./nest { Nest }
import ./space { Point, mm, second, tank_depth }

// `mouth` is where his mouth was as the tick began, and `was` and `now` are the nest at each end.
pub spec fn may_become(before: Egg, after: Egg, mouth: Point, was: Nest, now: Nest) -> Bool {
  match before.place {
    :in_nest(id) => is_brooded(before, after, id, now)
    :in_mouth => after == before or any id, bubble in was.bubbles {
      mouth.reaches(bubble.at) and is_brooded(before, after, id, now)
    }
    :sinking(at) => moves_unaided(before, after) or is_taken(before, after, mouth, at)
    :on_bottom(x, ticks_left) => moves_unaided(before, after)
      or (ticks_left > 0 and is_taken(before, after, mouth, Point { x, y: tank_depth }))
    :hatched(_, _) => after.place is :hatched(_, _)
  }
}

// An egg in a bubble grows, and hatches after a minute. It only falls if that bubble has gone.
pub spec fn is_brooded(before: Egg, after: Egg, id: Int, now: Nest) -> Bool {
  after.growth == before.growth + 1
    and if after.growth >= 60 * second {
      after.place is :hatched(_, _)
    } else if now.bubbles.has(id) {
      after.place == :in_nest(id) and after.last_fall == before.last_fall
    } else {
      has_just_fallen(after)
    }
}

// An egg that has been in a bubble is never put down as a missed catch.
pub spec fn has_just_fallen(egg: Egg) -> Bool {
  egg.place is :sinking(at) and egg.last_fall.x == at.x and egg.last_fall.reason != :missed
}

spec fn is_taken(before: Egg, after: Egg, mouth: Point, at: Point) -> Bool {
  mouth.reaches(at) and after == Egg { ..before, place: :in_mouth }
}

// A new egg has no bubble and no head start.
pub spec fn is_newly_laid(egg: Egg) -> Bool {
  egg.growth == 0
    and egg.place is :sinking(at)
    and 0 < at.y < tank_depth
    and egg.last_fall == Fall { reason: :missed, x: at.x }
}
