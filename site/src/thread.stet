// The line that the player traces.
import ./flock { river_width }
import ./geometry { Point }

// Stitches are this far apart however fast the hand moves, so counting them measures the thread.
const pitch = 12

// A thread has reached a bank once it's this close, which is a little short of any end bird.
const landing = 90

pub type Thread { pub readonly stitches: List<Point> }

pub fn Thread.new() -> Thread { Thread { stitches: [] } }

pub fn Thread.is_empty(self) -> Bool { @stitches.is_empty() }

// Starts the thread, or joins a new stroke to the nearer of its ends. So a player can trace by
// tapping, or begin in the middle of the river and work outward.
pub fn Thread.begin_stroke(edit self, at: Point) {
  if @stitches is [first, .., last] and first.squared_distance(at) < last.squared_distance(at) {
    @stitches.reverse()
  }

  if @is_empty() { @stitches.push(at) } else { @draw_to(at) }
}

// Carries the thread on in a straight line. This does nothing until a stroke has begun.
pub fn Thread.draw_to(edit self, to: Point) {
  from = copy (@stitches.last() else return)
  distance = from.distance(to)
  for i in 1..=(distance / F64(pitch)).floor().to_int_clamped() {
    @stitches.push(from.toward(to, F64(i * pitch) / distance))
  }
}

pub fn Thread.reaches_across(self) -> Bool {
  @stitches.any(stitch => stitch.x <= landing)
    and @stitches.any(stitch => stitch.x >= river_width - landing)
}
