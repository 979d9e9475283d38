// The parts of the picture that the rules know nothing about, apart from the sand's edge.
import browser
import ./pen {
  Pen, air_height, depth, fade, fill_oval, lid_y, scatter, start_path, stroke_path, width,
}

const driftwood = """
  M770 380 C730 330 690 322 650 290 C640 262 652 236 644 204 C636 232 626 250 628 276
  C590 256 560 250 516 222 C548 262 600 276 634 314 C606 316 584 308 556 314
  C590 322 620 334 652 338 C664 352 668 366 660 380 Z
  """

pub fn draw_backdrop(pen: Pen, time: F64) {
  pen.fill_style = fade(pen, -air_height, 0.0, ["#3a3a26", "#15272a", "#14302f"])
  pen.fill_rect(0, -air_height, width, air_height)
  pen.fill_style = fade(pen, 0.0, depth, ["#2a7268", "#164b4c", "#0c2c33"])
  pen.fill_rect(0, 0, width, depth)
  draw_reeds(pen, time, 0, "rgb(10 48 48 / 0.5)")
  draw_light(pen, time)
  draw_driftwood(pen)
  draw_reeds(pen, time, 100, "#1c5c44")
  draw_reeds(pen, time, 200, "rgb(62 132 78 / 0.85)")
  draw_sand(pen)
}

fn draw_light(pen: Pen, time: F64) {
  pen.fill_style = fade(pen, 0.0, depth, ["rgb(255 240 180 / 0.07)", "rgb(255 240 180 / 0)"])
  for i in 0..9 {
    x = 60.0 + F64(i) * 95.0 + 26.0 * (time * 0.23 + F64(i) * 2.1).sin()
    spread = 14.0 + 34.0 * scatter(i, 1)
    foot = x + (x - width / 2.0) * 0.35
    start_path(pen, x - spread, 0.0)
    pen.line_to(x + spread, 0)
    pen.line_to(foot + spread * 2.0, depth)
    pen.line_to(foot - spread * 2.0, depth)
    pen.fill()
  }
}

// The reeds are tall by the glass and short in the middle, which leaves him a clearing.
fn draw_reeds(pen: Pen, time: F64, first: Int, color: Str) {
  pen.fill_style = color
  for i in first..first + 34 {
    side = scatter(i, 1) * 2.0 - 1.0
    x = width / 2.0 * (1.0 + side.sign() * side.abs().sqrt())
    height = (50.0 + (300.0 - F64(first) * 0.6) * side * side) * (0.55 + 0.5 * scatter(i, 2))
    lean = height * (0.4 * scatter(i, 3) - 0.17 + 0.06 * (time * 0.7 + F64(i)).sin())
    start_path(pen, x - 3.0, depth)
    pen.quadratic_curve_to(x - 9.0, depth - height * 0.6, x + lean, depth - height)
    pen.quadratic_curve_to(x + 7.0, depth - height * 0.55, x + 3.0, depth)
    pen.fill()
  }
}

fn draw_driftwood(pen: Pen) {
  pen.fill_style = fade(pen, 190.0, depth, ["#27423c", "#1f2a25"])
  pen.fill(Path2D(driftwood))
}

// A tap on the sand calls him to the bottom, so call.stet's `sand_edge` has to follow the curve of
// the third path here. A test in tap_area.tests compares them.
fn draw_sand(pen: Pen) {
  pen.fill_style = fade(pen, 315.0, depth, ["#4a6560", "#22353a"])
  pen.fill(Path2D("M150 380 C146 336 178 312 212 320 C246 326 262 352 262 380 Z"))
  pen.fill(Path2D("M254 380 C258 348 296 338 314 356 C322 364 324 372 324 380 Z"))
  pen.fill_style = fade(pen, 360.0, 430.0, ["#4d4c39", "#33301f", "#1d1b13"])
  pen.fill(Path2D("M0 362 C160 352 260 376 450 370 S760 354 900 364 V430 H0 Z"))
  for i in 0..110 {
    size = 1.0 + 4.0 * scatter(i, 6).powi(3)
    color = "hsl(45 14% {12.0 + 22.0 * scatter(i, 7)}%)"
    fill_oval(pen, width * scatter(i, 4), 376.0 + 52.0 * scatter(i, 5), size * 1.6, size, color)
  }
}

pub fn draw_surface(pen: Pen, time: F64) {
  pen.fill_style = fade(pen, 0.0, 22.0, ["rgb(200 245 220 / 0.2)", "rgb(200 245 220 / 0)"])
  pen.fill_rect(0, 0, width, 22)
  pen.begin_path()
  for x in 0..=900 by 10 { pen.line_to(x, 0.7 * (F64(x) / 24.0 - time * 1.6).sin()) }
  stroke_path(pen, "rgb(215 250 230 / 0.65)", 1.5)
}

pub fn draw_lid(pen: Pen) {
  pen.fill_style = "#0a1213"
  pen.fill_rect(0, -air_height, width, air_height + lid_y)
  start_path(pen, 250.0, lid_y - 3.0)
  pen.line_to(width - 250.0, lid_y - 3.0)
  stroke_path(pen, "rgb(255 226 150 / 0.16)", 12.0)
  stroke_path(pen, "#ffe9b3", 3.0)
}
