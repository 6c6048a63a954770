// Where a star's name goes. It's in the window's units, so it stays upright and legible on a phone.
import ./frame { Box, Frame }
import ./geometry { Point }

pub const height = 14.0

// The box for a name that's `width` across, when the sky is fitted into `stage`.
pub fn place(stage: Box, star: Point, width: F64) -> Box? {
  frame = Frame.fit(stage)
  (x, y) = frame.to_window(star)
  clearance = 10.0 + 36.0 * frame.scale
  if frame.is_upright {
    return Box { left: x + clearance, top: y - height / 2.0, width, height }
  }

  // A name is moved outward to keep it off the river, though never out of the window.
  overlap = max(0.0, width / 2.0 - 50.0 * frame.scale)
  left = (if star.x < 0 { x - overlap } else { x + overlap }) - width / 2.0
  Box {
    left: max(4.0, min(left, stage.width - width - 4.0)),
    top: y + clearance - height / 2.0,
    width,
    height,
  }
}
