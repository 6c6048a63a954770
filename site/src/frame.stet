// Fits the sky into the room that the window has for it.
import ./flock { river_length, river_width }
import ./geometry { Point }

// The room for a star on each bank, and for the birds that overhang each end of the flock.
const bank = 150
const overhang = 40

// A rectangle in the window, in CSS pixels.
pub data Box { left: F64, top: F64, width: F64, height: F64 }

// `left` and `top` are where the sky's origin is drawn. An upright frame swaps x and y, so that on
// a phone the banks are at the top and the bottom.
pub data Frame { left: F64 = 0.0, top: F64 = 0.0, scale: F64 = 1.0, is_upright: Bool = false }

pub fn Frame.fit(box: Box) -> Frame {
  is_upright = box.height > box.width
  (width, height) = oriented(F64(river_width), F64(river_length), is_upright)
  (beside, above) = oriented(F64(bank), F64(overhang), is_upright)
  scale = min(box.width / (width + 2.0 * beside), box.height / (height + 2.0 * above))
  Frame {
    left: box.left + (box.width - width * scale) / 2.0,
    top: box.top + (box.height - height * scale) / 2.0,
    scale: max(scale, 0.01),
    is_upright,
  }
}

pub fn Frame.to_window(self, point: Point) -> (F64, F64) {
  (x, y) = oriented(F64(point.x), F64(point.y), @is_upright)
  (@left + x * @scale, @top + y * @scale)
}

pub fn Frame.to_sky(self, x: F64, y: F64) -> Point {
  (across, along) = oriented((x - @left) / @scale, (y - @top) / @scale, @is_upright)
  Point.nearest(across, along)
}

fn oriented(x: F64, y: F64, is_upright: Bool) -> (F64, F64) {
  if is_upright { (y, x) } else { (x, y) }
}
