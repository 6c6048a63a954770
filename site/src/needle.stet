// The needle stands in for the pointer, for someone who plays with the keyboard.
import ./flock { river_length, river_width }
import ./geometry { Point }

const stride = 35

pub const first_place = Point { x: stride, y: river_length / 2 }

// `right` and `down` count strides on the screen, where an upright sky has x and y swapped.
pub fn moved(needle: Point, right: Int, down: Int, is_upright: Bool) -> Point {
  claim 0 <= result.x <= river_width and 0 <= result.y <= river_length

  (across, along) = if is_upright { (down, right) } else { (right, down) }
  Point {
    x: (needle.x + across * stride).clamp(0, river_width),
    y: (needle.y + along * stride).clamp(0, river_length),
  }
}

expect moved(first_place, 1, 0, is_upright: false) == Point { x: 70, y: 420 }
expect moved(first_place, 1, 0, is_upright: true) == Point { x: 35, y: 455 }
