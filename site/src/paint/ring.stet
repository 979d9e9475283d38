// The soft ring that marks where he's been called to.
import browser
import math { tau }
import ../call { Call }
import ./pen { Pen, place, stroke_path }

pub const radius = 18.0

pub fn draw(pen: Pen, call: Call) {
  (x, y) = place(call.at)
  pen.begin_path()
  pen.arc(x, y, radius, 0, tau)
  for thickness in [13.0, 8.0] { stroke_path(pen, "rgb(225 248 255 / 0.12)", thickness) }
  stroke_path(pen, "rgb(225 248 255 / 0.6)", 3.0)
}
