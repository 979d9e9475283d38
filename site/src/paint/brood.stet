// The eggs, the fry that they hatch into, and their mother's short visit.
import browser
import math { tau }
import ../egg { Egg, incubation }
import ../pose { Pose }
import ../space { Point }
import ../tank { Tank, spawning_time }
import ./fish
import ./pen { Pen, depth, fill_dot, millimeters, place, scatter, seconds, start_path, width }

const egg_radius = 3.7

pub fn draw_eggs(pen: Pen, tank: Tank, pose: Pose) {
  for i, egg in tank.nest.eggs {
    // Eggs that share a bubble or his mouth each get a seat of their own there.
    seat = tank.nest.eggs[..i].count(other => other.place == egg.place)
    match egg.place {
      :in_nest(id) => draw_egg(pen, egg, seat_in_bubble(tank, id, seat))
      :in_mouth => draw_egg(pen, egg, seat_in_mouth(tank.father.at, pose, seat))
      :sinking(at) => draw_egg(pen, egg, place(at))
      :on_bottom(x, _) => draw_egg(pen, egg, (millimeters(x), depth + 7.0 * scatter(i, 17)))
      :hatched(at, age) => draw_fry(pen, i, at, seconds(age))
    }
  }
}

fn seat_in_bubble(tank: Tank, id: Int, seat: Int) -> (F64, F64) {
  (x, y) = place(tank.nest.bubbles[id].at)
  size = tank.nest.size
  if size.holds == 1 { return (x, y) }
  (angle, offset) = (F64(id) + tau * F64(seat) / F64(size.holds), millimeters(size.radius) * 0.45)
  (x + offset * angle.cos(), y + offset * angle.sin())
}

fn seat_in_mouth(mouth: Point, pose: Pose, seat: Int) -> (F64, F64) {
  (x, y) = place(mouth)
  (x + pose.facing * (2.0 - F64(seat / 2) * 5.0), y + F64(seat % 2) * 5.0)
}

// Eyes show in an egg as it ripens, and a lost one turns gray.
fn draw_egg(pen: Pen, egg: Egg, center: (F64, F64)) {
  (x, y) = center
  if egg.is_lost() { return fill_dot(pen, x, y, egg_radius, "#a9b0a8") }
  fill_dot(pen, x, y, egg_radius * 2.0, "rgb(255 200 80 / 0.16)")
  fill_dot(pen, x, y, egg_radius, "#ffd25e")
  if egg.growth * 2 > incubation {
    for side in [-1.3, 1.3] { fill_dot(pen, x + side, y - 0.6, 0.8, "#40260a") }
  }
}

fn draw_fry(pen: Pen, number: Int, birthplace: Point, age: F64) {
  (x, y) = wander(number, birthplace, age)
  (next_x, next_y) = wander(number, birthplace, age + 0.1)
  pen.save()
  pen.translate(x, y)
  pen.rotate((next_y - y).atan2(next_x - x))
  pen.fill_style = "rgb(255 226 170 / 0.9)"
  start_path(pen, 0.0, -3.0)
  pen.quadratic_curve_to(-7, -2, -15, 2.5 * (age * 13.0).sin())
  pen.quadratic_curve_to(-7, 2, 0, 3)
  pen.fill()
  fill_dot(pen, 0.0, 0.0, 3.2, "#ffe2aa")
  fill_dot(pen, 1.0, 0.0, 1.2, "#1a1410")
  pen.restore()
}

// A fry drops from where it hatched, and gradually takes up a looping path of its own.
fn wander(number: Int, birthplace: Point, age: F64) -> (F64, F64) {
  (start_x, start_y) = place(birthplace)
  phase = F64(number) * 2.4 + age * (0.12 + 0.1 * scatter(number, 14))
  x = width * (0.3 + 0.45 * scatter(number, 15) + 0.2 * phase.sin())
  y = 70.0 + 150.0 * scatter(number, 16) + 25.0 * (phase * 2.3).cos()
  freedom = age * age / (age * age + 90.0)
  (start_x + (x - start_x) * freedom * freedom, start_y + (y - start_y) * freedom)
}

// She swims in from the right, stays while she lays, and leaves to the left.
pub fn draw_mother(pen: Pen, tank: Tank) {
  time = seconds(tank.time_since_courting() else return)
  (x, y) = place(tank.spawning_place())
  arriving = max(1.0 - time / 3.8, 0.0)
  leaving = max(time - seconds(spawning_time), 0.0) / 5.0
  if leaving > 1.0 { return }

  offset = width * (arriving * arriving - leaving * leaving)
  pose = Pose { facing: -1.0, pitch: 0.06 * time.sin(), stroke: time * 7.0 }
  fish.draw(pen, x - 45.0 + offset, y - 24.0 + 3.0 * (time * 1.3).sin(), pose, fish.female)
}
