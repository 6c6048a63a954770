// Strokes that the other painters share.
import browser
import math { tau }

import ../frame { Box, Frame }
import ../geometry { Point }

pub type Pen = CanvasRenderingContext2D

pub data Color { red: Int, green: Int, blue: Int }

pub fn Color.css(self, opacity: F64) -> Text {
  "rgb({@red} {@green} {@blue} / {opacity.to_fixed(3)})"
}

pub const gold = Color { red: 255, green: 205, blue: 115 }
pub const red = Color { red: 240, green: 50, blue: 80 }
pub const white = Color { red: 255, green: 255, blue: 255 }

// The canvas's size in CSS pixels, the screen's pixels to each of those, and where the sky goes.
pub data Surface { width: F64, height: F64, density: F64, stage: Box }

pub fn Surface.size(self, canvas: HTMLCanvasElement) {
  canvas.width = (@width * @density).round().to_int_clamped(1, 16_384)
  canvas.height = (@height * @density).round().to_int_clamped(1, 16_384)
}

pub fn Surface.use_window_units(self, pen: Pen) {
  pen.set_transform(@density, 0, 0, @density, 0, 0)
}

pub fn Surface.use_sky_units(self, pen: Pen) {
  @use_window_units(pen)
  frame = Frame.fit(@stage)
  pen.translate(frame.left, frame.top)
  pen.scale(frame.scale, frame.scale)
  if frame.is_upright { pen.transform(0, 1, 1, 0, 0, 0) }
}

pub fn dot(pen: Pen, x: F64, y: F64, radius: F64) {
  pen.begin_path()
  pen.arc(x, y, radius, 0, tau)
  pen.fill()
}

pub fn polyline(pen: Pen, points: [Point]) {
  pen.begin_path()
  for point in points { pen.line_to(point.x, point.y) }
}

pub fn stroke(pen: Pen, width: F64, color: Str) {
  pen.line_cap = :round
  pen.line_join = :round
  pen.line_width = width
  pen.stroke_style = color
  pen.stroke()
}

// A soft patch of light that fades to nothing at `radius`.
pub fn glow(pen: Pen, x: F64, y: F64, radius: F64, color: Color, opacity: F64) {
  light = pen.create_radial_gradient(x, y, 0, x, y, radius)
  light.add_color_stop(0, color.css(opacity))
  light.add_color_stop(0.35, color.css(opacity * 0.55))
  light.add_color_stop(0.7, color.css(opacity * 0.13))
  light.add_color_stop(1, color.css(0.0))
  pen.fill_style = light
  dot(pen, x, y, radius)
}
