// How the father holds his body. This follows his swimming, and has no effect on the rules.
import ./father { Father }
import ./space { mm, tank_depth }

// `facing` goes from -1 for left to 1 for right. `pitch` is in radians, and is positive when his
// nose is down. `stroke` is the phase of his tail's beat.
pub data Pose { facing: F64 = 1.0, pitch: F64 = 0.0, stroke: F64 = 0.0 }

pub fn Pose.follow(edit self, father: Father) {
  (across, down) = (F64(father.velocity.x) / F64(mm), F64(father.velocity.y) / F64(mm))
  heading = if across.abs() > 0.6 { across } else { @facing }
  @facing += (1.0.copysign(heading) - @facing) * 0.14
  @pitch += (kept_in_water(down.atan2(across.abs() + 1.6), father) - @pitch) * 0.1
  @stroke += 0.07 + 0.07 * across.hypot(down)
}

// His body trails behind his mouth, so he has to point up at the surface and down at the sand.
fn kept_in_water(pitch: F64, father: Father) -> F64 {
  (above, below) = (F64(father.at.y / mm), F64((tank_depth - father.at.y) / mm))
  pitch.clamp(0.5 - below / 90.0, above / 90.0 - 0.7)
}

test "he turns to face the way he swims, and hangs nose up at the surface" {
  var fish = Father(), pose = Pose {}
  target = fish.at.moved(-200 * mm, -fish.at.y)
  for _ in 0..300 {
    fish.swim_toward(target)
    pose.follow(fish)
  }

  expect pose.facing < -0.99 and pose.pitch < -0.6
}
