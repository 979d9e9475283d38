// A small picture of a son under the kind of raft that he'll build.
import browser
import ../pose { Pose }
import ../traits { Traits }
import ./fish
import ./pen { Pen, fade, fill_dot, millimeters, stroke_path }

pub fn draw(pen: Pen, traits: Traits, generation: Int) {
  pen.set_transform(1.5, 0, 0, 1.5, 270, 45)
  pen.fill_style = fade(pen, 0.0, 170.0, ["#2a7268", "#0c2c33"])
  pen.fill_rect(-180, 0, 360, 170)
  for (left, right) in traits.stretches() {
    middle = millimeters((left + right) / 2 - traits.site.x)
    draw_heap(pen, middle, (right - left) / (2 * traits.size.radius) + 2, traits)
  }

  fish.draw(pen, 60.0, 85.0, Pose { pitch: -0.2 }, fish.male(generation))
}

fn draw_heap(pen: Pen, middle: F64, across: Int, traits: Traits) {
  radius = millimeters(traits.size.radius)
  rows = if traits.shape == :sheet { 2 } else { 3 }
  for row in 0..rows {
    for i in 0..across - row {
      x = middle + F64(2 * i + row + 1 - across) * radius
      fill_dot(pen, x, F64(row) * radius * 1.7, radius, "rgb(220 245 250 / 0.24)")
      stroke_path(pen, "rgb(225 248 255 / 0.9)", 1.3)
    }
  }
}
