// How the father decides what to do next.
import ./father { Father }
import ./nest { Nest, mouthful }
import ./space { Point, mm, second, tank_depth }
import ./water { Flake }
import ./egg { Egg }

pub table Job | label: Str {
  breathe     | "Breathe"
  come        | "Come to the glass"
  catch_egg   | "Catch an egg"
  rescue_egg  | "Search the sand"
  tuck_egg    | "Tuck eggs in"
  mend        | "Blow bubbles"
  eat         | "Eat"
  watch       | "Keep watch"
}

// A call is this much more urgent than any other errand, which no distance can make up for.
const call_lead = 1000

// A job in one place. `subject` is the egg's or the flake's position in its list, or the bubble's
// id.
pub data Errand { job: Job, at: Point, urgency: Int = 0, subject: Int = 0 }

// Each centimeter that he'd have to swim takes a point off an errand's urgency.
pub fn Errand.appeal(self, from: Point) -> Int { @urgency * 10 * mm - from.distance_to(@at) }

// Picks his next errand. With nothing to do, he keeps watch from `post`.
pub fn choose(father: Father, errands: [Errand], post: Point) -> Errand {
  claim if father.needs_air() { result.job == :breathe }
  claim if not father.needs_air() and not errands.is_empty() {
    errands.has(result)
      and every other in errands { other.appeal(father.at) <= result.appeal(father.at) }
  }

  claim if not father.needs_air() and errands.is_empty() { result.job == :watch }

  // However urgency and distance are weighed, he never passes over an errand that wins on both.
  claim father.needs_air() or not any other in errands {
    other.urgency > result.urgency
      and father.at.distance_to(other.at) < father.at.distance_to(result.at)
  }

  if father.needs_air() {
    return Errand { job: :breathe, at: Point { x: father.at.x } }
  }

  errands.max_by(errand => errand.appeal(father.at)) else Errand { job: :watch, at: post }
}

// Returns how strongly a job draws him, from 0 to 100. The need for air is all or nothing, and
// a call is off the top of the scale.
pub fn pull_of(job: Job, father: Father, errands: [Errand]) -> Int {
  if job == :breathe {
    return if father.needs_air() { 100 } else { 0 }
  }

  appeals = errands.filter(errand => errand.job == job).map(errand => errand.appeal(father.at))
  ((appeals.max() else 0) / (10 * mm)).clamp(0, 100)
}

// Says where a job is waiting to be done for one egg, bubble, flake or call, or none if it isn't.
pub spec fn waiting_at(
  job: Job,
  subject: Int,
  father: Father,
  nest: Nest,
  flakes: [Flake],
  spot: Int,
  called_to: Point?,
) -> Point? {
  match job {
    :come if subject == 0 => called_to
    :catch_egg if nest.carried() < mouthful => match (try nest.eggs.get(subject)).place {
      :sinking(at) => at
      else => none
    }
    :rescue_egg if nest.carried() < mouthful => match (try nest.eggs.get(subject)).place {
      :on_bottom(x, ticks_left) if ticks_left > 0 => Point { x, y: tank_depth }
      else => none
    }
    :tuck_egg if nest.carried() > 0 and nest.held_by(subject) < nest.size.holds =>
      nest.bubbles.get(subject)?.at
    :mend if subject == 0 and nest.bubbles.size < nest.size.raft => Point { x: spot, y: 50 * mm }
    :eat if father.belly_percent() <= 90 => flakes.get(subject)?.at
    else => none
  }
}

// Lists all that he could do now, apart from breathing. `spot` is where he means to build next.
pub fn errands(
  father: Father,
  nest: Nest,
  flakes: [Flake],
  spot: Int,
  called_to: Point?,
) -> List<Errand> {
  // Each errand leads to a job that's waiting, and no such job is left out.
  claim every errand in result {
    waiting_at(errand.job, errand.subject, father, nest, flakes, spot, called_to) == errand.at
  }

  claim every job: Job {
    every subject: Int {
      waiting_at(job, subject, father, nest, flakes, spot, called_to) is none
        or lists(result, job, subject)
    }
  }

  // A call draws him more than anything else, from anywhere.
  claim called_to is none or any call in result {
    call.job == :come and every other in result {
      other == call or other.appeal(father.at) < call.appeal(father.at)
    }
  }

  chores = retrievals(nest) + tuckings(nest) + repairs(nest, spot) + meals(father, flakes)
  at = called_to else return chores
  most_urgent = chores.map(chore => chore.urgency).max() else 0
  chores + [Errand { job: :come, at, urgency: most_urgent + call_lead }]
}

pub spec fn lists(found: [Errand], job: Job, subject: Int) -> Bool {
  any errand in found { errand.job == job and errand.subject == subject }
}

// A loose egg grows more urgent as it falls, and as its time on the bottom runs out.
fn retrievals(nest: Nest) -> List<Errand> {
  claim nest.carried() == mouthful or every i, egg in nest.eggs { sends_for(result, egg, i) }

  var found = List<Errand>()
  if nest.carried() == mouthful { return found }
  for subject, egg in nest.eggs {
    invariant every i in 0..subject { sends_for(found, nest.eggs[i], i) }

    at = egg.loose_at() else continue
    if egg.place is :on_bottom(_, ticks_left) {
      found.push(Errand { job: :rescue_egg, at, urgency: 88 - ticks_left / second, subject })
    } else {
      found.push(Errand { job: :catch_egg, at, urgency: 65 + 15 * at.y / tank_depth, subject })
    }
  }

  found
}

spec fn sends_for(found: [Errand], egg: Egg, subject: Int) -> Bool {
  match egg.place {
    :sinking(_) => lists(found, :catch_egg, subject)
    :on_bottom(_, ticks_left) if ticks_left > 0 => lists(found, :rescue_egg, subject)
    else => true
  }
}

fn tuckings(nest: Nest) -> List<Errand> {
  claim nest.carried() == 0 or every id, _ in nest.bubbles {
    if nest.has_room_in(id) { lists(result, :tuck_egg, id) }
  }

  carried = nest.carried()
  if carried == 0 { return [] }
  nest.bubbles.filter((id, _) => nest.has_room_in(id)).map((subject, bubble) => {
    Errand { job: :tuck_egg, at: bubble.at, urgency: 50 + 5 * carried, subject }
  })
}

// Only air and a call are more urgent than a bubble for an egg that has nowhere to go.
fn repairs(nest: Nest, spot: Int) -> List<Errand> {
  missing = nest.size.raft - nest.bubbles.size
  if missing <= 0 { return [] }
  is_stuck = nest.carried() > 0 and not nest.bubbles.any((id, _) => nest.has_room_in(id))
  urgency = if is_stuck { 100 } else { 20 + 40 * missing / nest.size.raft }
  [Errand { job: :mend, at: Point { x: spot, y: 50 * mm }, urgency }]
}

fn meals(father: Father, flakes: [Flake]) -> List<Errand> {
  claim father.belly_percent() > 90 or every i in 0..flakes.size { lists(result, :eat, i) }

  hunger = 100 - father.belly_percent()
  if hunger < 10 { return [] }
  List.filled_by(flakes.size, subject => {
    Errand { job: :eat, at: flakes[subject].at, urgency: 45 + hunger / 2, subject }
  })
}
