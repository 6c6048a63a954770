// The night and the river of stars. They're painted ahead of the frames that use them, and are the
// same behind every sky, so they say nothing about its bridge.
import browser
import random { Rng }

import ../flock { river_length, river_width }
import ./brush { Color, Pen, Surface, dot, glow, white }

const width = F64(river_width)
const length = F64(river_length)

// How far the moonlit river runs on past each end of the flock.
const beyond = 300

// How far it laps onto each bank, and how much its two ripples can add to that.
const lap = 96
const swell = 20
const wavelet = 8
pub const highest_lap = lap + swell + wavelet

const deep_blue = Color { red: 44, green: 56, blue: 150 }

const dust_colors = [
  Color { red: 70, green: 90, blue: 210 },
  Color { red: 125, green: 80, blue: 200 },
  Color { red: 40, green: 130, blue: 190 },
]

const mist_colors = [
  Color { red: 226, green: 234, blue: 255 },
  Color { red: 232, green: 208, blue: 246 },
  Color { red: 190, green: 228, blue: 246 },
]

// A finished layer's pen is left at this width, which isn't the default.
const finished_mark = 7.0

pub type Backdrop { night: HTMLCanvasElement, moonlight: HTMLCanvasElement }

pub fn Backdrop.new(surface: Surface) -> Backdrop {
  Backdrop { night: layer(surface, paint_night), moonlight: layer(surface, paint_moonlight) }
}

// A reset of the browser's graphics blanks a layer, and puts its pen back to the defaults. That's
// surer than an event, since the canvas in view hears none if only a layer was on the GPU.
pub fn Backdrop.is_lost(self) -> Bool {
  [@night, @moonlight].any(
    canvas => canvas.get_context("2d") is some(pen) and pen.line_width != finished_mark
  )
}

// `light` goes from 0, when the moon is hidden, to 1.
pub fn Backdrop.paint(self, pen: Pen, light: F64) {
  pen.reset_transform()
  pen.clear_rect(0, 0, pen.canvas.width, pen.canvas.height)
  pen.draw_image(@night, 0, 0)
  pen.global_alpha = light
  pen.draw_image(@moonlight, 0, 0)
  pen.global_alpha = 1
}

fn layer(surface: Surface, paint: fn(Pen, Surface)) -> HTMLCanvasElement {
  canvas = document.create_element("canvas")
  surface.size(canvas)
  if canvas.get_context("2d") is some(pen) {
    paint(pen, surface)
    pen.line_width = finished_mark
  }

  canvas
}

fn paint_night(pen: Pen, surface: Surface) {
  var rng = random.new(77)
  surface.use_window_units(pen)
  pen.fill_style = "#090c24"
  pen.fill_rect(0, 0, surface.width, surface.height)

  surface.use_sky_units(pen)
  pen.fill_style = deep_blue.css(0.055)
  for veil in 0..8 {
    paint_veil(pen, F64(lap) - 11.0 * F64(veil), 1.0, F64(veil) * 0.36, 2000)
  }

  for i in 0..60 {
    (x, y) = (between(100.0, width - 100.0, edit rng), between(-300.0, length + 300.0, edit rng))
    glow(pen, x, y, between(180.0, 420.0, edit rng), dust_colors[i % 3], 0.085)
  }

  for _ in 0..2600 {
    (x, y) = (width * (0.5 + 0.42 * rng.normal()), between(-600.0, length + 600.0, edit rng))
    pen.fill_style = white.css(between(0.15, 0.7, edit rng))
    dot(pen, x, y, 0.6 + 1.5 * rng.float().powi(5))
  }
}

fn paint_moonlight(pen: Pen, surface: Surface) {
  var rng = random.new(78)
  surface.use_sky_units(pen)

  // The river is many thin veils, whose edges ripple out of step with each other. The inner ones
  // ripple less, so that the river is pale wherever a bird can reach.
  for veil in 0..22 {
    pen.fill_style =
      "rgb({64 + 6 * veil} {80 + 6 * veil} {196 + 2 * veil} / {0.07 + 0.008 * F64(veil)})"
    (margin, roughness) = (F64(lap) - 2.6 * F64(veil), 1.0 - F64(veil) / 30.0)
    paint_veil(pen, margin, roughness, F64(veil) * 0.13, beyond)
  }

  for i in 0..48 {
    (x, y) = (between(200.0, width - 200.0, edit rng), between(0.0, length, edit rng))
    glow(pen, x, y, between(160.0, 300.0, edit rng), mist_colors[i % 3], 0.3)
  }

  for _ in 0..1500 {
    pen.fill_style = white.css(between(0.3, 0.9, edit rng))
    (x, y) = (between(-60.0, width + 60.0, edit rng), between(-200.0, length + 200.0, edit rng))
    dot(pen, x, y, 0.7 + 1.4 * rng.float().powi(4))
  }

  fade_out(pen, 0.0, -1.0)
  fade_out(pen, length, 1.0)
}

// A veil runs `overrun` past each end of the flock, and laps about `margin` onto each bank.
fn paint_veil(pen: Pen, margin: F64, roughness: F64, phase: F64, overrun: Int) {
  pen.begin_path()
  for y in -overrun..=river_length + overrun by 10 {
    pen.line_to(-margin - roughness * ripple(F64(y), phase), y)
  }

  for y in -overrun..=river_length + overrun by 10 {
    pen.line_to(width + margin + roughness * ripple(F64(y) + 90.0, phase), river_length - y)
  }

  pen.fill()
}

fn ripple(y: F64, phase: F64) -> F64 {
  F64(swell) * (y / 105.0 + phase).sin() + F64(wavelet) * (y / 43.0 - 2.0 * phase).sin()
}

// Past the birds' reach the river deepens to blue and then thins away, so that the words above and
// below it can be read.
fn fade_out(pen: Pen, from: F64, direction: F64) {
  pen.global_composite_operation = :source_atop
  wash(pen, from, direction, [(0.02, 0.0), (0.11, 0.16), (0.16, 0.55), (0.22, 0.86), (0.32, 1.0)])
  pen.global_composite_operation = :destination_out
  wash(pen, from, direction, [(0.11, 0.0), (0.2, 0.33), (0.34, 0.68), (0.87, 1.0)])
}

// Each stop has a share of the way to the river's end, and an opacity.
fn wash(pen: Pen, from: F64, direction: F64, stops: [(F64, F64)]) {
  distance = direction * F64(beyond + 20)
  gradient = pen.create_linear_gradient(0, from, 0, from + distance)
  for (share, opacity) in stops { gradient.add_color_stop(share, deep_blue.css(opacity)) }
  pen.fill_style = gradient
  pen.fill_rect(-300, from, width + 600.0, distance)
}

fn between(low: F64, high: F64, edit rng: Rng) -> F64 { low + (high - low) * rng.float() }
