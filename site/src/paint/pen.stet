// Small drawing helpers. The picture is drawn in millimeters, with y = 0 at the surface.
import browser
import math { tau }
import ../space { Point, mm, second, tank_depth, tank_width }

pub type Pen = CanvasRenderingContext2D

pub const width = F64(tank_width / mm)
pub const depth = F64(tank_depth / mm)
pub const air_height = 100.0
pub const lid_y = -84.0

pub fn millimeters(length: Int) -> F64 { F64(length) / F64(mm) }

pub fn place(at: Point) -> (F64, F64) { (millimeters(at.x), millimeters(at.y)) }

pub fn seconds(ticks: Int) -> F64 { F64(ticks) / F64(second) }

// Returns a number from 0 to 1 that looks random, but is the same in every frame.
pub fn scatter(item: Int, aspect: Int) -> F64 {
  ((F64(item) * 12.9898 + F64(aspect) * 78.233).sin() * 43758.5453).floor_mod(1.0)
}

pub fn fill_oval(pen: Pen, x: F64, y: F64, across: F64, down: F64, color: Str) {
  pen.fill_style = color
  pen.begin_path()
  pen.ellipse(x, y, across, down, 0, 0, tau)
  pen.fill()
}

pub fn fill_dot(pen: Pen, x: F64, y: F64, radius: F64, color: Str) {
  fill_oval(pen, x, y, radius, radius, color)
}

pub fn stroke_oval(pen: Pen, x: F64, y: F64, across: F64, down: F64, color: Str) {
  pen.begin_path()
  pen.ellipse(x, y, across, down, 0, 0, tau)
  stroke_path(pen, color, 1.0)
}

pub fn stroke_path(pen: Pen, color: Str, thickness: F64) {
  pen.stroke_style = color
  pen.line_width = thickness
  pen.stroke()
}

pub fn start_path(pen: Pen, x: F64, y: F64) {
  pen.begin_path()
  pen.move_to(x, y)
}

// Makes a gradient that runs evenly through the colors, from `top` down to `bottom`.
pub fn fade(pen: Pen, top: F64, bottom: F64, colors: [Str]) -> CanvasGradient {
  gradient = pen.create_linear_gradient(0, top, 0, bottom)
  for i, color in colors {
    gradient.add_color_stop(F64(i) / F64(colors.size - 1), color)
  }

  gradient
}
