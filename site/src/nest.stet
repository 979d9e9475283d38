// The raft and its eggs. Only this file can move an egg or remove a bubble, so the claims on Nest
// hold whatever the father, the water and the keeper do.
import ./egg { Egg, incubation, moves_unaided }
import ./losses { Fall, PopReason }
import ./space { Point, second }
import ./traits { BubbleSize }

pub const mouthful = 4
pub const fresh_film = 7000 * second

// A bubble pops when its film has worn away.
pub data Bubble { at: Point, film: Int = fresh_film }

pub type Nest {
  pub readonly size: BubbleSize,
  pub readonly bubbles: Map<Int, Bubble> = Map(),
  pub readonly eggs: List<Egg> = [],
  pub readonly next_id: Int = 0,
}
  // A new bubble never takes the place of another.
  claim every id, _ in @bubbles { id < @next_id }
  // Every egg in the nest is held by a bubble that's still there.
  claim every egg in @eggs {
    if egg.place is :in_nest(id) { @bubbles.has(id) }
  }
  // No egg hatches early, and none is kept waiting.
  claim every egg in @eggs { egg.is_hatched() == (egg.growth >= incubation) }
  // Neither a bubble nor his mouth is ever overfilled.
  claim every id: Int { @eggs.count(egg => egg.place == :in_nest(id)) <= @size.holds }
  claim @eggs.count(egg => egg.place == :in_mouth) <= mouthful

pub fn Nest.new(size: BubbleSize) -> Nest { Nest { size } }

pub fn Nest.carried(self) -> Int { @eggs.count(egg => egg.place == :in_mouth) }

pub fn Nest.lost(self) -> Int { @eggs.count(egg => egg.is_lost()) }

pub fn Nest.held_by(self, id: Int) -> Int { @eggs.count(egg => egg.place == :in_nest(id)) }

pub fn Nest.has_room_in(self, id: Int) -> Bool { @held_by(id) < @size.holds }

pub fn Nest.add_bubble(edit self, bubble: Bubble) {
  claim @eggs == old @eggs
  claim @bubbles.size == old @bubbles.size + 1 and @bubbles.get(old @next_id) == bubble

  @bubbles[@next_id] = bubble
  @next_id += 1
}

pub fn Nest.move_bubble(edit self, id: Int, to: Point) {
  claim @eggs == old @eggs
  claim every other: Int {
    @bubbles.get(other)
      == if other == id and (old @bubbles).get(id) is some(moved) {
        some(Bubble { ..moved, at: to })
      } else {
        (old @bubbles).get(other)
      }
  }

  if edit @bubbles.get(id) is some(bubble) { bubble.at = to }
}

// Wears a bubble's film. If that pops it, this returns the number of eggs that it dropped.
pub fn Nest.wear(edit self, id: Int, amount: Int, reason: PopReason) -> Int? {
  // The eggs of a popped bubble sink from where it was, and no others are touched.
  claim @eggs.size == old @eggs.size
  claim every i, egg in old @eggs {
    if result is not none and egg.place == :in_nest(id) {
      at = (old @bubbles)[id].at
      @eggs[i] == Egg { ..egg, place: :sinking(at), last_fall: Fall { reason, x: at.x } }
    } else {
      @eggs[i] == egg
    }
  }

  // It pops just when its film runs out, and no other bubble changes.
  claim (result is not none) == ((old @bubbles).get(id) is some(worn) and worn.film <= amount)
  claim @bubbles.get(id)
    == if (old @bubbles).get(id) is some(worn) and worn.film > amount {
      some(Bubble { ..worn, film: worn.film - amount })
    } else {
      none
    }

  claim every other: Int {
    other == id or @bubbles.get(other) == (old @bubbles).get(other)
  }

  bubble = @bubbles.get(id) else return none
  if bubble.film > amount {
    @bubbles[id].film -= amount
    return none
  }

  dropped = @held_by(id)
  for edit egg in @eggs {
    if egg.place == :in_nest(id) {
      egg.place = :sinking(bubble.at)
      egg.last_fall = Fall { reason, x: bubble.at.x }
    }
  }

  @bubbles.swap_remove(id)
  dropped
}

// A new egg has no bubble yet, so it starts out sinking.
pub fn Nest.lay(edit self, at: Point) {
  claim @eggs
    == old @eggs + [Egg { place: :sinking(at), last_fall: Fall { reason: :missed, x: at.x } }]

  @eggs.push(Egg { place: :sinking(at), last_fall: Fall { reason: :missed, x: at.x } })
}

// Takes an egg into his mouth, if it's loose, he can reach it and he has room.
pub fn Nest.pick_up(edit self, index: Int, mouth: Point) -> Bool {
  claim @eggs.size == old @eggs.size
  claim every i, egg in old @eggs { @eggs[i] == egg or is_caught(egg, @eggs[i], mouth) }
  claim result
    == (old @carried() < mouthful
      and (old @eggs).get(index)?.loose_at() is some(loose)
      and mouth.reaches(loose))
  claim if result { @eggs[index].place == :in_mouth }

  at = @eggs.get(index)?.loose_at() else return false
  if not mouth.reaches(at) or @carried() >= mouthful { return false }
  @eggs[index].place = :in_mouth
  true
}

pub spec fn is_caught(before: Egg, after: Egg, mouth: Point) -> Bool {
  before.loose_at() is some(at)
    and mouth.reaches(at)
    and after == Egg { ..before, place: :in_mouth }
}

// Moves one egg from his mouth to a bubble, if he can reach it and it has room.
pub fn Nest.tuck(edit self, id: Int, mouth: Point) -> Bool {
  claim @eggs.size == old @eggs.size
  claim every i, egg in old @eggs {
    @eggs[i] == egg
      or (is_tucked(egg, @eggs[i], mouth, old self) and @eggs[i].place == :in_nest(id))
  }

  claim result
    == (old @carried() > 0
      and old @has_room_in(id)
      and @bubbles.get(id) is some(target)
      and mouth.reaches(target.at))
  claim if result {
    any i, egg in old @eggs { egg.place == :in_mouth and @eggs[i].place == :in_nest(id) }
  }

  bubble = @bubbles.get(id) else return false
  if not mouth.reaches(bubble.at) or not @has_room_in(id) { return false }
  index = @eggs.find_where(egg => egg.place == :in_mouth) else return false
  @eggs[index].place = :in_nest(id)
  true
}

pub spec fn is_tucked(before: Egg, after: Egg, mouth: Point, nest: Nest) -> Bool {
  before.place == :in_mouth
    and after.growth == before.growth
    and after.last_fall == before.last_fall
    and after.place is :in_nest(id)
    and nest.bubbles.get(id) is some(bubble)
    and mouth.reaches(bubble.at)
}

// Lets a tick pass for every egg, and hatches those that have had long enough in the nest.
pub fn Nest.age_eggs(edit self, drift: Int) {
  claim @eggs.size == old @eggs.size
  claim every i, egg in old @eggs { moves_unaided(egg, @eggs[i]) }

  for edit egg in @eggs {
    egg = egg.aged(drift)
    if egg.place is :in_nest(id) and egg.growth >= incubation {
      egg.place = :hatched(@bubbles[id].at, 0)
    }
  }
}

pub data Census { in_nest: Int, in_mouth: Int, sinking: Int, on_bottom: Int, hatched: Int }

pub fn Nest.census(self) -> Census {
  // Every egg is counted once.
  claim result.in_nest + result.in_mouth + result.sinking + result.on_bottom + result.hatched
    == @eggs.size

  // This count decides how many sons there are.
  claim result.hatched == @eggs.count(egg => egg.growth >= 60 * second)

  Census {
    in_nest: @eggs.count(egg => egg.place is :in_nest(_)),
    in_mouth: @carried(),
    sinking: @eggs.count(egg => egg.place is :sinking(_)),
    on_bottom: @eggs.count(egg => egg.place is :on_bottom(_, _)),
    hatched: @eggs.count(egg => egg.is_hatched()),
  }
}
