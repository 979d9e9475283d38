// The filter, and all that shows the state of the water.
import browser
import math { pi }
import ../shelter { Flow, Shelter }
import ../space { mm }
import ../water { Water }
import ./pen {
  Pen, depth, fill_dot, lid_y, place, scatter, seconds, start_path, stroke_path, width,
}

pub fn draw_filter(pen: Pen, flow: Flow, time: F64) {
  start_path(pen, 22.0, lid_y)
  pen.line_to(22, 190)
  stroke_path(pen, "#0e2426", 9.0)
  start_path(pen, 22.0, 165.0)
  pen.line_to(22, 215)
  stroke_path(pen, "#0b1d20", 22.0)
  draw_outflow(pen, flow, time)
  pen.fill_style = "#2c3f40"
  pen.fill(Path2D("M0 -84 H40 V-38 L58 -32 V-23 H40 V-14 Q40 -8 34 -8 H0 Z"))
  for lamp in 1..=3 {
    color = if Int(flow) >= lamp { "#8ff0d0" } else { "#162627" }
    fill_dot(pen, 19.0, -20.0 - F64(lamp) * 13.0, 3.0, color)
  }
}

fn draw_outflow(pen: Pen, flow: Flow, time: F64) {
  if flow == :off { return }
  strength = F64(flow.strength) / 100.0
  start_path(pen, 56.0, -28.0)
  pen.quadratic_curve_to(68, -27, 72, -2)
  stroke_path(pen, "rgb(190 235 235 / 0.55)", 1.0 + 6.0 * strength + 0.4 * (time * 17.0).sin())
  for i in 0..flow.strength / 3 {
    progress = (time * 0.6 + scatter(i, 9)).floor_mod(1.0)
    x = 70.0 + 70.0 * progress * scatter(i, 10)
    y = (20.0 + 60.0 * strength) * scatter(i, 11) * (progress * pi).sin()
    fill_dot(pen, x, y, 1.3, "rgb(220 250 250 / {0.7 * (1.0 - progress)})")
  }
}

// Each streak is as long and as fast as the current where it starts.
pub fn draw_streaks(pen: Pen, shelter: Shelter, time: F64) {
  for station in 80..880 by 11 {
    current = F64(shelter.current_at(station * mm))
    progress = (time * 0.6 + scatter(station, 12)).floor_mod(1.0)
    (x, y) = (F64(station) + current * (progress - 0.5), 6.0 + 75.0 * scatter(station, 13))
    start_path(pen, x, y)
    pen.line_to(x + current * 0.55 + 0.3, y)
    stroke_path(pen, "rgb(205 245 240 / {0.3 * (progress * pi).sin()})", 1.1)
  }
}

pub fn draw_flakes(pen: Pen, water: Water) {
  pen.fill_style = "#e8604c"
  for flake in water.flakes {
    (x, y) = place(flake.at)
    pen.begin_path()
    pen.ellipse(x, y, 5.5, 2.2, 0.5 * (seconds(flake.age) * 2.0).sin(), 0, 2.0 * pi)
    pen.fill()
  }
}

pub fn draw_murk(pen: Pen, water: Water) {
  pen.fill_style = "rgb(92 96 40 / {F64(max(water.staleness() - 30, 0)) / 190.0})"
  pen.fill_rect(0, 0, width, depth + 50.0)
}
