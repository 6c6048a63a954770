// A finger or a mouse button that's down, and whether it's tapping or dragging.
import ./flock { gap }
import ./geometry { Point }

// A tap may slip by half a bird's length.
const slip = gap / 2

pub type Press { pub readonly id: Int, began_at: Point, has_left: Bool = false }

pub fn Press.new(id: Int, at: Point) -> Press {
  claim result.is_tap() and result.began_at == at

  Press { id, began_at: at }
}

pub fn Press.is_tap(self) -> Bool { not @has_left }

pub fn Press.move_to(edit self, to: Point) {
  // It's a tap for as long as it has never been more than 35 from where it began.
  claim @is_tap() == (old @is_tap() and to.squared_distance(@began_at) <= 35 * 35)
  claim @began_at == old @began_at

  if not to.is_within(slip, @began_at) { @has_left = true }
}
