// Water that gathers on the lid, swells where the keeper can see it, and falls.
import random { Rng }
import ./space { mm, second, tank_width }

pub const swelling_time = 3 * second
pub const falling_time = second / 2
const time_between_drips = second * 5 / 4

pub data Drip { x: Int, age: Int = 0 }

// Lets a tick pass, and returns the places where drips landed.
pub fn tick(edit drips: List<Drip>, edit rng: Rng) -> List<Int> {
  if drips.all(drip => drip.age > time_between_drips) {
    drips.push(Drip { x: rng.between(120 * mm, tank_width - 20 * mm) })
  }

  for edit drip in drips { drip.age += 1 }
  landed = drips.filter(has_landed).map(drip => drip.x)
  drips.retain(drip => not has_landed(drip))
  landed
}

fn has_landed(drip: Drip) -> Bool { drip.age >= swelling_time + falling_time }
