// Where a star's name goes. It's in the window's units, so it stays upright and legible on a phone.
import ./flock { river_width }
import ./frame { Box, Frame }
import ./geometry { Point }
import ./paint/backdrop { highest_lap }

// A name keeps this far from the river, and from the sides of the window.
const margin = 1.0

// The page's words are further than this from the stage, so a name may stick out by as much.
const headroom = 7.0

// The box for a name of this size, or none if its bank has no room for it. The stage is as
// wide as the window.
pub fn place(stage: Box, star: Point, width: F64, height: F64) -> Box? {
  box = beside(Frame.fit(stage), star, width, height)
  fits = stage.left + margin <= box.left <= stage.left + stage.width - width - margin
    and stage.top - headroom <= box.top <= stage.top + stage.height - height + headroom
  if fits { box } else { none }
}

// A name goes downstream of its star, just beyond the river's furthest ripple.
fn beside(frame: Frame, star: Point, width: F64, height: F64) -> Box {
  is_on_first_bank = star.x < 0
  waterline = if is_on_first_bank { -highest_lap } else { river_width + highest_lap }
  (x, y) = frame.to_window(Point { x: waterline, y: star.y })
  sparkle = 36.0 * frame.scale
  if frame.is_upright {
    top = if is_on_first_bank { y - margin - height } else { y + margin }
    Box { left: x + sparkle + 10.0, top, width, height }
  } else {
    left = if is_on_first_bank { x - margin - width } else { x + margin }
    Box { left, top: y + sparkle + 3.0, width, height }
  }
}
