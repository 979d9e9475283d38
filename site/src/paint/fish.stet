// A gourami. The shapes face right, with the mouth at the origin.
import browser
import ../pose { Pose }
import ./pen { Pen, fade, fill_dot, fill_oval, start_path, stroke_path }

const body = """
  M1 -1 C-8 -9 -22 -23 -46 -24 C-68 -25 -84 -14 -96 -8 L-96 9
  C-84 17 -66 28 -44 27 C-22 26 -6 14 1 2 Z
  """
const dorsal_fin = "M-34 -21 C-50 -36 -78 -38 -108 -32 C-100 -24 -96 -16 -88 -10 Z"
const anal_fin = "M-28 22 C-46 40 -84 44 -104 30 C-104 22 -98 14 -90 10 Z"
const tail_fin = "M3 -8 C-10 -14 -20 -24 -29 -20 C-37 -8 -37 8 -29 21 C-20 25 -10 15 3 9 Z"

pub data Livery { back: Text, flank: Text, stripe: Text, throat: Text }

pub const female = Livery {
  back: "#7d8a80",
  flank: "#c6cdbb",
  stripe: "#9fb9b8",
  throat: "#dfe3d2",
}

// Each generation has a slightly different color.
pub fn male(generation: Int) -> Livery {
  hue = 350 + generation * 23 % 50
  Livery {
    back: "hsl({hue} 72% 40%)",
    flank: "hsl({hue + 10} 92% 57%)",
    stripe: "#5fe0e0",
    throat: "#1e62b0",
  }
}

pub fn draw(pen: Pen, x: F64, y: F64, pose: Pose, livery: Livery) {
  pen.save()
  pen.translate(x, y)

  // A fish has some thickness even when he's halfway through a turn.
  pen.scale(max(pose.facing.abs(), 0.2).copysign(pose.facing), 1)
  pen.rotate(pose.pitch + 0.025 * pose.stroke.sin())
  draw_tail(pen, pose.stroke, livery)
  draw_long_fins(pen, pose.stroke, livery)
  draw_body(pen, livery)
  draw_face(pen, pose.stroke)
  draw_feelers(pen, pose.stroke, livery)
  pen.restore()
}

fn draw_tail(pen: Pen, phase: F64, livery: Livery) {
  pen.save()
  pen.transform(0.88 + 0.16 * phase.cos(), 0.16 * phase.sin(), 0, 1, -95, 0)
  draw_fin(pen, tail_fin, 14.0, livery)
  pen.restore()
}

fn draw_long_fins(pen: Pen, phase: F64, livery: Livery) {
  pen.save()
  pen.scale(1, 1.0 + 0.04 * (phase - 1.0).sin())
  draw_fin(pen, dorsal_fin, -30.0, livery)
  draw_fin(pen, anal_fin, -30.0, livery)
  pen.restore()
}

// The fin's rays fan out from `root_x`.
fn draw_fin(pen: Pen, shape: Str, root_x: F64, livery: Livery) {
  outline = Path2D(shape)
  pen.save()
  pen.clip(outline)
  pen.global_alpha *= 0.8
  pen.fill_style = livery.flank
  pen.fill(outline)
  pen.begin_path()
  for ray in -9..=9 {
    angle = F64(ray) * 0.15
    pen.move_to(root_x, 0)
    pen.line_to(root_x - 100.0 * angle.cos(), 100.0 * angle.sin())
  }

  stroke_path(pen, livery.back, 1.0)
  pen.stroke_style = livery.stripe
  pen.line_width = 3.5
  pen.stroke(outline)
  pen.restore()
}

fn draw_body(pen: Pen, livery: Livery) {
  outline = Path2D(body)
  pen.save()
  pen.fill_style = fade(pen, -26.0, 28.0, [livery.back, livery.flank, livery.flank])
  pen.fill(outline)
  pen.clip(outline)
  for stripe in 0..8 {
    x = -31.0 - F64(stripe) * 8.2
    start_path(pen, x, -26.0)
    pen.bezier_curve_to(x - 9.0, -8, x + 1.0, 6, x - 8.0, 28)
    stroke_path(pen, livery.stripe, 2.2)
  }

  fill_oval(pen, -12.0, 24.0, 28.0, 18.0, livery.throat)
  pen.fill_style = fade(pen, -26.0, 28.0, ["#20080066", "#ffffff1f", "#00000000", "#00102055"])
  pen.fill(outline)
  pen.restore()
}

fn draw_face(pen: Pen, phase: F64) {
  start_path(pen, -24.0, -11.0)
  pen.quadratic_curve_to(-33, 3, -22, 15)
  stroke_path(pen, "rgb(40 10 0 / 0.3)", 1.2)
  fill_oval(pen, -37.0, 8.0, 8.0, 3.2 + 1.6 * (phase * 2.0).sin(), "rgb(255 240 220 / 0.4)")
  fill_dot(pen, -13.0, -3.0, 5.0, "#ffe2a0")
  fill_dot(pen, -12.6, -3.0, 3.5, "#10141a")
  fill_dot(pen, -11.5, -4.3, 1.1, "white")
}

// A gourami's pelvic fins are two long threads, which he feels his way with.
fn draw_feelers(pen: Pen, phase: F64, livery: Livery) {
  for lag in [0.0, 1.4] {
    sway = 6.0 * (phase * 0.5 + lag).sin()
    start_path(pen, -25.0, 21.0)
    pen.quadratic_curve_to(-30.0 + sway, 48, -66.0 - lag * 8.0, 56.0 + sway - lag * 3.0)
    stroke_path(pen, livery.flank, 1.0)
  }
}
