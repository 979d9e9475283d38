// What the page tells the keeper.
import ./family { Brood }
import ./losses { PopReason }
import ./shelter { Flow }
import ./space { second }
import ./tank { Tank, clutch }

pub fn advise(tank: Tank, flow: Flow) -> Text {
  // No raft is said to break unless he has blown enough for half of one, and some have popped.
  claim if result.starts_with("His raft keeps breaking.") {
    2 * tank.nest.next_id >= tank.traits.size.raft and tank.nest.bubbles.size < tank.nest.next_id
  }

  // The keeper is never sent to calm still water, or to turn up a filter that's doing its job.
  claim if result.ends_with("less current.") { flow.strength > 0 }
  claim if result.starts_with("The water is stale. Turn the filter up") { flow is :off | :gentle }

  if tank.father.is_hungry() and tank.water.flakes.is_empty() {
    return "He's hungry, and slowing down. Feed him at the next lull."
  }

  if tank.water.is_stale_enough_for_advice() {
    return match flow {
      :off | :gentle => "The water is stale. Turn the filter up, or feed him less."
      :steady | :strong =>
        "The water is stale, and the filter is clearing it. Leftovers will slow that."
    }
  }

  match tank.stage() {
    :building if tank.can_court() => "His raft will do. Shelter it with leaves, then call her in."
    :building if tank.time > 20 * second and tank.has_blown_half_a_raft() => match flow {
      :off => "His raft keeps breaking. Try a leaf."
      else => "His raft keeps breaking. Try a leaf, or less current."
    }
    :building => "He's blowing a raft for his eggs. Float some leaves to shelter it."
    :spawning => "She's laying. He has to catch each egg and tuck it into a bubble."
    :guarding | :finished => "Each egg needs a minute in the nest. {blame(tank.falls)}"
  }
}

// The saved brood may be from before a reload, or from another tab.
pub fn report(brood: Brood, tank: Tank) -> Text {
  outcome = "{brood.hatched} of {clutch} eggs hatched."
  if tank.stage() == :finished and tank.nest.census().hatched == brood.hatched {
    if tank.losses().lesson() is some(lesson) { "{outcome} {lesson}" } else { outcome }
  } else {
    "In an earlier brood, {outcome}"
  }
}

// Names whatever has dropped the most eggs.
fn blame(falls: Map<PopReason, Int>) -> Text {
  reason = falls.keys().max_by(reason => falls[reason]) else return ""
  cure = if reason == :stale_water { " {reason.cure}" } else { "" }
  all = falls.values().sum().with_noun("fall", "falls")
  "{reason.label} caused {falls[reason]} of {all}.{cure}"
}

expect blame(Map()) == ""

expect blame(Map.of_pairs([(:age, 2), (:drip, 9), (:current, 3)])) == "Drips caused 9 of 14 falls."
