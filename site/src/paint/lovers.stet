// The two stars: Vega, who is the Weaver Girl, and Altair, who is the Cowherd.
import browser
import math { tau }

import ../frame { Box }
import ../geometry { Point }
import ../label
import ../route
import ../scene { Reveal, ramp }
import ./brush { Color, Pen, Surface, dot, glow, gold, white }

const weaver_blue = Color { red: 90, green: 170, blue: 255 }
const cowherd_amber = Color { red: 255, green: 130, blue: 70 }
const rose = Color { red: 255, green: 150, blue: 200 }

pub fn paint(pen: Pen, surface: Surface, path: [Point], ending: Reveal?, seconds: F64) {
  crossed = ending?.crossed else 0.0
  (weaver, cowherd) = route.places(path, crossed)
  together = ending?.seconds_together else 0.0
  if together > 0.0 { paint_meeting(pen, weaver.toward(cowherd, 0.5), together) }

  // Both halos go down first, so that neither star dims the other when they meet.
  size = 1.0 + 0.6 * ramp(crossed, 0.0, 0.3)
  glow(pen, F64(weaver.x), F64(weaver.y), 62.0 * size, weaver_blue, 0.95)
  glow(pen, F64(cowherd.x), F64(cowherd.y), 62.0 * size, cowherd_amber, 0.9)
  paint_star(pen, weaver, size * (1.0 + 0.1 * (seconds * 2.1).sin()))
  paint_star(pen, cowherd, size * (1.0 + 0.1 * (seconds * 1.7).cos()))

  pen.global_alpha = 1.0 - ramp(crossed, 0.0, 0.05)
  paint_names(pen, surface)
  pen.global_alpha = 1
}

fn paint_star(pen: Pen, at: Point, size: F64) {
  pen.fill_style = white.css(1.0)
  sparkle(pen, F64(at.x), F64(at.y), 30.0 * size)
  dot(pen, F64(at.x), F64(at.y), 6.0 * size)
}

// A star with four points.
fn sparkle(pen: Pen, x: F64, y: F64, radius: F64) {
  pen.begin_path()
  pen.move_to(x, y - radius)
  for (dx, dy) in [(radius, 0.0), (0.0, radius), (-radius, 0.0), (0.0, -radius)] {
    pen.quadratic_curve_to(x, y, x + dx, y + dy)
  }

  pen.fill()
}

// A bloom of light, and sparks that burst from it and then circle it slowly.
fn paint_meeting(pen: Pen, at: Point, seconds: F64) {
  (x, y) = (F64(at.x), F64(at.y))
  spread = 1.0 - (-2.2 * seconds).exp()
  glow(pen, x, y, 330.0 * spread, rose, 0.4 + 0.5 * (-seconds).exp())

  // The sparks are placed like a sunflower's seeds, which spreads them evenly.
  for i in 0..70 {
    angle = F64(i) * tau * 0.382 + 0.05 * seconds
    distance = 36.0 * F64(i + 4).sqrt() * spread
    shimmer = 0.65 + 0.35 * (seconds * 2.5 + F64(i * i)).sin()
    pen.fill_style = [gold, white, rose][i % 3].css(shimmer * (1.0 - F64(i) / 80.0))
    sparkle(pen, x + distance * angle.cos(), y + distance * angle.sin(), F64(7 + 3 * (i % 4)))
  }
}

// Both names take the first lettering that there's room for, and are left out if there's none.
fn paint_names(pen: Pen, surface: Surface) {
  surface.use_window_units(pen)
  pen.fill_style = "#dfe3ff"
  pen.text_baseline = :middle
  for (size, her_name) in [(14.0, "Weaver Girl"), (12.0, "Weaver Girl"), (12.0, "Weaver\nGirl")] {
    pen.font = "italic {size}px Georgia, serif"
    hers = place_name(pen, surface, route.weaver_home, her_name, size) else continue
    his = place_name(pen, surface, route.cowherd_home, "Cowherd", size) else continue
    paint_name(pen, hers, her_name, size)
    paint_name(pen, his, "Cowherd", size)
    return
  }
}

fn place_name(pen: Pen, surface: Surface, star: Point, name: Str, size: F64) -> Box? {
  var width = 0.0
  for line in name.lines() { width = max(width, pen.measure_text(line).width) }
  label.place(surface.stage, star, width, size * F64(name.lines().size))
}

fn paint_name(pen: Pen, box: Box, name: Str, size: F64) {
  for i, line in name.lines() {
    pen.fill_text(line, box.left, box.top + size * (F64(i) + 0.5))
  }
}
