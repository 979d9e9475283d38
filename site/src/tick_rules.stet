// All that one tick of the tank has to do, by subject. `before` and `after` are the tank at each
// end of the tick. Only claims use this.
import ./call { Call }
import ./egg_rules { is_brooded, is_newly_laid, may_become }
import ./father { climbing_speed }
import ./jobs { Errand }
import ./nest { mouthful }
import ./raft { has_thinned }
import ./space { Point, second }
import ./tank { Tank, clutch }
import ./water { Flake, after_drifting }

// No egg vanishes, and none stays up or comes back up unless he reaches it.
pub spec fn eggs_need_his_help(before: Tank, after: Tank) -> Bool {
  after.nest.eggs.size >= before.nest.eggs.size and every i, egg in before.nest.eggs {
    may_become(egg, after.nest.eggs[i], before.father.at, before.nest, after.nest)
  }
}

// She lays one egg at a time, only once she's been brought in, and never more than her clutch. Time
// alone never brings her in.
pub spec fn she_lays_in_turn(before: Tank, after: Tank) -> Bool {
  (laid, eggs) = (before.nest.eggs.size, after.nest.eggs)
  after.courted_at == before.courted_at
    and if eggs.size > laid {
      eggs.size == laid + 1
        and eggs.size <= clutch
        and before.courted_at is not none
        and is_newly_laid(eggs[laid])
    }
}

// Every bubble ages, however it's sheltered.
pub spec fn bubbles_age(before: Tank, after: Tank) -> Bool {
  has_thinned(before.nest, after.nest, 1)
}

pub spec fn breathing_comes_first(before: Tank, after: Tank) -> Bool {
  (was, now) = (before.father, after.father)

  // When he needs air he goes up for it, whatever else is happening.
  climbs = after.errand.job == :breathe and now.at.y == max(was.at.y - climbing_speed, 0)

  // Every tick costs him air, unless he takes a good breath at the surface. Since his air never
  // runs out, he has to keep coming up.
  spends_air = now.air < was.air or (now.at.y == 0 and now.air >= 12 * second)

  spends_air and if was.needs_air() { climbs }
}

pub spec fn he_does_the_best_errand(before: Tank, after: Tank) -> Bool {
  // With air to spare, he takes the errand with the most appeal, and gets on with it.
  does_his_best = before.father.needs_air()
    or (is_best_of(before.errands(), after.errand, before.father.at) and carries_out(before, after))

  // That's the job that the page said was on his mind.
  was_on_his_mind = after.errand.job == before.next_errand().job

  // He never idles while there's an egg to save and room for it in his mouth.
  is_never_idle = if after.errand.job == :watch and before.nest.carried() < mouthful {
    every egg in before.nest.eggs { egg.loose_at() is none }
  }

  does_his_best and was_on_his_mind and is_never_idle
}

spec fn is_best_of(errands: [Errand], chosen: Errand, from: Point) -> Bool {
  opaque

  if errands.is_empty() { return chosen.job == :watch }
  errands.has(chosen) and every other in errands { other.appeal(from) <= chosen.appeal(from) }
}

// He swims toward his errand until it's in reach and his mouth is free, and then the job gets done.
spec fn carries_out(before: Tank, after: Tank) -> Bool {
  errand = after.errand
  swims = after.father == before.father.after_swimming(errand.at)
  if not before.father.is_ready() or not before.father.at.reaches(errand.at) { return swims }
  match errand.job {
    :catch_egg | :rescue_egg => after.nest.eggs.get(errand.subject)?.place == :in_mouth
    :tuck_egg => any i, egg in before.nest.eggs {
      now = after.nest.eggs[i]
      egg.place == :in_mouth
        and (now.place == :in_nest(errand.subject)
          or is_brooded(egg, now, errand.subject, after.nest))
    }
    :mend => after.nest.next_id > before.nest.next_id
    :eat => after.father.belly_percent() > before.father.belly_percent()
    :come | :watch => swims
    :breathe => false
  }
}

// With air to spare he answers a call, by swimming as he always does, with the same mouthful.
pub spec fn he_answers_a_call(before: Tank, after: Tank) -> Bool {
  comes = after.errand.job == :come
  call = before.call else return not comes
  keeps_his_mouthful = every i, egg in before.nest.eggs {
    if egg.place == :in_mouth { after.nest.eggs[i] == egg }
  }

  comes == not before.father.needs_air()
    and keeps_his_mouthful
    and if comes { after.father == before.father.after_swimming(call.at) }
}

// A call ends just when he's in reach or its time is up, and time alone never makes one.
pub spec fn a_call_ends_on_time(before: Tank, after: Tank) -> Bool {
  if before.call is some(call) and call.ticks_left > 1 and not after.father.at.reaches(call.at) {
    after.call == Call { at: call.at, ticks_left: call.ticks_left - 1 }
  } else {
    after.call is none
  }
}

// The flake that he eats is the one that goes. Any other only goes by sinking to the bottom.
pub spec fn flakes_are_eaten_or_sink(before: Tank, after: Tank) -> Bool {
  after.water.flakes == after_drifting(uneaten(before, after))
}

// If his belly has filled, this leaves out the flake that he was after.
pub spec fn uneaten(before: Tank, after: Tank) -> [Flake] {
  (flakes, meal) = (before.water.flakes, after.errand.subject)
  has_eaten = after.father.belly_percent() > before.father.belly_percent()
  if has_eaten and 0 <= meal < flakes.size { flakes[..meal] + flakes[meal + 1..] } else { flakes }
}

// These are the records that a brood's entry is made from.
pub spec fn the_records_are_true(before: Tank, after: Tank) -> Bool {
  // An egg counts as lost while he's hungry just if his belly is under 30% as its time runs out.
  newly_lost = after.nest.lost() - before.nest.lost()
  counts_hunger = after.lost_while_hungry
    == before.lost_while_hungry + if after.father.belly_percent() < 30 { newly_lost } else { 0 }

  // No shelter is timed before she's brought in, or after the brood is over.
  counts_hunger and (before.is_brooding() or identical(after.stints, before.stints))
}
