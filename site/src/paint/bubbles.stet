// The raft, and the drips and ripples that disturb it.
import browser
import ../drips { Drip, falling_time, swelling_time }
import ../nest { Nest, fresh_film }
import ../tank { Ripple }
import ./pen {
  Pen, fill_dot, fill_oval, lid_y, millimeters, place, seconds, stroke_path, stroke_oval,
}

// A bubble fades as its film wears thin, so the keeper can see which will go next.
pub fn draw_raft(pen: Pen, nest: Nest) {
  radius = millimeters(nest.size.radius)
  for id, bubble in nest.bubbles {
    (x, y) = place(bubble.at)
    hue = 150 + id * 47 % 170
    pen.global_alpha = 0.4 + 0.6 * min(F64(bubble.film) / F64(fresh_film) * 1.5, 1.0)
    fill_dot(pen, x, y, radius, "hsl({hue} 70% 88% / 0.24)")
    stroke_path(pen, "hsl({hue} 80% 91% / 0.9)", 1.1)
    pen.begin_path()
    pen.arc(x, y, radius * 0.68, 3.6, 4.5)
    stroke_path(pen, "white", radius * 0.16)
  }

  pen.global_alpha = 1
}

pub fn draw_drip(pen: Pen, drip: Drip) {
  size = 1.0 + 3.4 * min(F64(drip.age) / F64(swelling_time), 1.0)
  fallen = F64(max(drip.age - swelling_time, 0)) / F64(falling_time)
  (x, y) = (millimeters(drip.x), (lid_y + size) * (1.0 - fallen * fallen))
  fill_oval(pen, x, y, size, size * (1.25 + fallen * 0.7), "rgb(175 222 245 / 0.85)")
  fill_dot(pen, x - size * 0.3, y, size * 0.3, "white")
}

pub fn draw_ripple(pen: Pen, ripple: Ripple, now: Int) {
  (x, y) = place(ripple.at)
  age = seconds(now - ripple.time)
  match ripple.kind {
    :pop => draw_burst(pen, x, y, min(age * 2.5, 1.0))
    :gulp => draw_ring(pen, x, age)
    :splash => {
      draw_ring(pen, x, age)
      draw_spray(pen, x, min(age * 2.0, 1.0))
    }
  }
}

fn foam(progress: F64) -> Text { "rgb(225 248 255 / {0.8 * (1.0 - progress)})" }

fn draw_ring(pen: Pen, x: F64, progress: F64) {
  radius = 6.0 + 36.0 * progress.sqrt()
  stroke_oval(pen, x, 0.0, radius, radius * 0.13, foam(progress))
}

fn draw_burst(pen: Pen, x: F64, y: F64, progress: F64) {
  radius = 7.0 + 12.0 * progress.sqrt()
  for i in 0..7 {
    angle = F64(i) * 0.9
    fill_dot(pen, x + radius * angle.cos(), y + radius * angle.sin(), 1.1, foam(progress))
  }
}

fn draw_spray(pen: Pen, x: F64, progress: F64) {
  for i in -2..=2 {
    height = (90.0 - 20.0 * F64(i.abs())) * progress * (1.0 - progress)
    fill_dot(pen, x + F64(i) * 11.0 * progress, -3.0 - height, 1.4, foam(progress))
  }
}
