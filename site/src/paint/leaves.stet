// The floating leaves, and the patch of water that each one shelters.
import browser
import ../shelter { Leaf, Plant, lee_length, tannin_reach }
import ./pen { Pen, fade, fill_oval, millimeters, scatter, start_path, stroke_path }

pub fn draw_influence(pen: Pen, leaf: Leaf) {
  (x, reach) = (millimeters(leaf.x), millimeters(leaf.plant.reach))
  match leaf.plant {
    :lily => {
      pen.fill_style = fade(pen, 0.0, 190.0, ["rgb(2 22 24 / 0.4)", "rgb(2 22 24 / 0)"])
      pen.fill_rect(x - reach, 0, reach * 2.0, 190)
    }
    :frogbit => {
      pen.fill_style = fade(pen, 0.0, 80.0, ["rgb(110 180 255 / 0.17)", "rgb(110 180 255 / 0)"])
      pen.fill_rect(x - reach, 0, reach + millimeters(lee_length), 80)
    }
    :almond => {
      radius = millimeters(tannin_reach)
      tea = pen.create_radial_gradient(x, 0, radius * 0.4, x, 0, radius)
      tea.add_color_stop(0, "rgb(190 105 20 / 0.28)")
      tea.add_color_stop(1, "rgb(190 105 20 / 0)")
      pen.fill_style = tea
      pen.fill_rect(x - radius, 0, radius * 2.0, radius)
    }
  }
}

pub fn draw(pen: Pen, plant: Plant, x: F64, time: F64) {
  pen.save()
  pen.translate(x, 0.8 * (time * 1.1 + x / 50.0).sin())
  match plant {
    :lily => draw_lily(pen)
    :frogbit => draw_frogbit(pen, time)
    :almond => draw_almond(pen)
  }

  pen.restore()
}

fn draw_lily(pen: Pen) {
  for (y, color) in [(1.0, "#235c36"), (-2.0, "#4f9d51")] {
    pen.fill_style = color
    start_path(pen, 4.0, y)
    pen.ellipse(0, y, 75, 14, 0, 0.95, 6.9)
    pen.fill()
  }

  pen.begin_path()
  for vein in 0..11 {
    angle = 1.3 + F64(vein) * 0.53
    pen.move_to(0, -3)
    pen.line_to(68.0 * angle.cos(), 12.0 * angle.sin() - 2.0)
  }

  stroke_path(pen, "rgb(190 235 150 / 0.45)", 0.9)
}

fn draw_frogbit(pen: Pen, time: F64) {
  for root in 0..13 {
    (x, length) = (F64(root) * 5.0 - 30.0, 50.0 + 75.0 * scatter(root, 8))
    sway = 8.0 + 6.0 * (time * 0.9 + F64(root)).sin()
    start_path(pen, x, 0.0)
    pen.bezier_curve_to(x - 4.0, length * 0.4, x + sway, length * 0.6, x * 1.2 + sway, length)
    stroke_path(pen, "rgb(225 235 190 / 0.1)", 4.5)
    stroke_path(pen, "rgb(225 235 190 / 0.6)", 0.8)
  }

  for i, x in [-14.0, 16.0, -29.0, 29.0, -11.0, 11.0] {
    y = F64(i / 2) * 5.0 - 8.0
    fill_oval(pen, x, y + 1.5, 16.0, 6.0, "#3f7a2c")
    fill_oval(pen, x, y, 16.0, 5.5, "hsl(84 56% {47 + i * 3}%)")
  }
}

fn draw_almond(pen: Pen) {
  pen.fill_style = fade(pen, -16.0, 12.0, ["#d98c3f", "#8a4120"])
  pen.fill(Path2D("M-52 0 C-24 -8 24 -30 60 -6 C34 22 -22 8 -52 0 Z"))
  start_path(pen, -62.0, -2.0)
  pen.quadratic_curve_to(-20, 3, 57, -6)
  for vein in 0..6 {
    (x, spread) = (F64(vein) * 13.0 - 34.0, min(5.0 + F64(vein) * 2.0, 9.0))
    y = -0.6 * F64(vein)
    pen.move_to(x + 11.0, y - spread - 1.0)
    pen.line_to(x, y)
    pen.line_to(x + 11.0, y + spread - 1.0)
  }

  stroke_path(pen, "#5e2c14", 1.0)
}
