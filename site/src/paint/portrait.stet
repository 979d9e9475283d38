// A small picture of a son under the kind of raft that he'll build, and of where he'll build it.
import browser
import ../pose { Pose }
import ../traits { Traits }
import ./currents
import ./fish
import ./pen { Pen, fade, fill_dot, millimeters, stroke_path, width }

pub fn draw(pen: Pen, traits: Traits, generation: Int) {
  pen.set_transform(1.5, 0, 0, 1.5, 270, 45)
  pen.fill_style = fade(pen, 0.0, 170.0, ["#2a7268", "#0c2c33"])
  pen.fill_rect(-180, 0, 360, 170)
  draw_with_raft(pen, traits, generation)
  draw_whole_tank(pen, traits, generation)
}

// This goes under the close-up, from one pane to the other.
fn draw_whole_tank(pen: Pen, traits: Traits, generation: Int) {
  zoom = F64(pen.canvas.width) / width
  pen.set_transform(zoom, 0, 0, zoom, 0, 360)
  pen.fill_style = fade(pen, 0.0, 150.0, ["#2a7268", "#0c2c33"])
  pen.fill_rect(0, 0, width, 150)
  currents.draw_filter(pen, :gentle, 0.0)
  pen.translate(millimeters(traits.site.x), 0)
  draw_with_raft(pen, traits, generation)
}

// The origin is at the surface, in the middle of where he builds.
fn draw_with_raft(pen: Pen, traits: Traits, generation: Int) {
  for (left, right) in traits.stretches() {
    middle = millimeters((left + right) / 2 - traits.site.x)
    draw_heap(pen, middle, (right - left) / (2 * traits.size.radius) + 2, traits)
  }

  fish.draw(pen, 60.0, 85.0, Pose { pitch: -0.2 }, fish.male(generation))
}

fn draw_heap(pen: Pen, middle: F64, across: Int, traits: Traits) {
  radius = millimeters(traits.size.radius)
  rows = if traits.shape == :sheet { 2 } else { 3 }
  for row in 0..rows {
    for i in 0..across - row {
      x = middle + F64(2 * i + row + 1 - across) * radius
      fill_dot(pen, x, F64(row) * radius * 1.7, radius, "rgb(220 245 250 / 0.24)")
      stroke_path(pen, "rgb(225 248 255 / 0.9)", 1.3)
    }
  }
}
