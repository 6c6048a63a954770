// A magpie as it's seen from above. It's long and narrow, so that its direction is what shows.
import browser

import ../flock { Bird }
import ./brush { Pen }

// The outlines are SVG paths of a bird at the origin that faces along x.
const body = `M32 0L25.5-1.7C24-5.6 18-5.4 15-4.2C8-7 0-5.6-9-2.2L-9 2.2C0 5.6 8 7 15 4.2C18 5.4 24 5.6 25.5 1.7Z`
const tail = `M-6-2.1L-26-3.9Q-31-3.4-35 0Q-31 3.4-26 3.9L-6 2.1Z`
const wings = `M15-3C14-11 5-16.5-9-17C-6-12-4-8-4-3L-4 3C-4 8-6 12-9 17C5 16.5 14 11 15 3Z`
const patches = `M7-11.4C3-14-1-15-6-15.4L-3-10.4ZM7 11.4C3 14-1 15-6 15.4L-3 10.4ZM13-3.2Q6-7.4-1-3.8Q6-3.4 13-3.2ZM13 3.2Q6 7.4-1 3.8Q6 3.4 13 3.2Z`

pub type Magpie { body: Path2D, tail: Path2D, wings: Path2D, patches: Path2D }

pub fn Magpie.new() -> Magpie {
  Magpie { body: Path2D(body), tail: Path2D(tail), wings: Path2D(wings), patches: Path2D(patches) }
}

// `wingspan` is 1 for a bird that's gliding, and changes as it flaps.
pub data Pose { x: F64, y: F64, degrees: F64, size: F64 = 1.0, wingspan: F64 = 1.0 }

pub fn gliding(bird: Bird) -> Pose {
  Pose { x: F64(bird.at.x), y: F64(bird.at.y), degrees: F64(bird.heading) }
}

pub fn Magpie.paint(self, pen: Pen, pose: Pose) {
  pen.save()
  pen.translate(pose.x, pose.y)
  pen.rotate(pose.degrees.to_radians())
  pen.scale(pose.size, pose.size)
  fill(pen, @tail, "#0b3350")
  pen.save()
  pen.scale(1, pose.wingspan)
  fill(pen, @wings, "#24479c")
  pen.restore()
  fill(pen, @body, "#0a0d22")
  pen.scale(1, pose.wingspan)
  fill(pen, @patches, "#f6f8ff")
  pen.restore()
}

fn fill(pen: Pen, outline: Path2D, color: Str) {
  pen.fill_style = color
  pen.fill(outline, :nonzero)
}
