// Draws the whole tank, from the back to the front.
import browser
import ../pose { Pose }
import ../shelter { Shelter }
import ../tank { Tank }
import ./brood
import ./bubbles
import ./currents
import ./fish
import ./leaves
import ./pen { Pen, air_height, millimeters, place, seconds, width }
import ./ring
import ./scenery

pub fn draw(pen: Pen, tank: Tank, shelter: Shelter, pose: Pose, generation: Int) {
  zoom = F64(pen.canvas.width) / width
  pen.set_transform(zoom, 0, 0, zoom, 0, air_height * zoom)
  pen.line_cap = :round
  time = seconds(tank.time)

  scenery.draw_backdrop(pen, time)
  for leaf in shelter.leaves { leaves.draw_influence(pen, leaf) }
  currents.draw_murk(pen, tank.water)
  currents.draw_streaks(pen, shelter, time)
  currents.draw_filter(pen, shelter.flow, time)

  brood.draw_mother(pen, tank)
  (x, y) = place(tank.father.at)
  fish.draw(pen, x, y, pose, fish.male(generation))
  scenery.draw_surface(pen, time)
  for leaf in shelter.leaves.sorted_by(leaf => -leaf.plant.reach) {
    leaves.draw(pen, leaf.plant, millimeters(leaf.x), time)
  }

  bubbles.draw_raft(pen, tank.nest)
  brood.draw_eggs(pen, tank, pose)
  currents.draw_flakes(pen, tank.water)
  for ripple in tank.ripples { bubbles.draw_ripple(pen, ripple, tank.time) }
  for drip in tank.drips { bubbles.draw_drip(pen, drip) }
  if tank.call is some(call) { ring.draw(pen, call) }
  scenery.draw_lid(pen)
}
