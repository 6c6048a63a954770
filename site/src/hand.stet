// The player's hand, which lays thread with a pointer or with the needle.
import ./game
import ./geometry { Point }
import ./needle { first_place, moved }
import ./press { Press }
import ./round { Round }

// The finger or mouse that's tracing. Any other is ignored until this one is lifted.
var pointer: Press? = none

// This is none until a key is used, and again once a pointer is.
pub var needle: Point? = none

// A new screen takes over no press from the last, and has the needle back in its first place.
pub fn reset() {
  @pointer = none
  if @needle is not none { @needle = first_place }
}

pub fn press(id: Int, at: Point) {
  if (@pointer?.id else id) != id { return }
  @pointer = Press(id, at)
  @needle = none
  if not game.is_settling { game.begin_stroke(at) }
}

pub fn drag(id: Int, to: Point) {
  if @pointer?.id != id { return }
  if edit @pointer is some(held) { held.move_to(to) }

  // A pointer that was already down when the moon came out begins its stroke here.
  if game.has_thread { game.draw_to(to) } else { game.begin_stroke(to) }
}

pub fn release(id: Int) {
  held = @pointer else return
  if held.id != id { return }
  @pointer = none
  if not held.is_tap() { game.end_if_across() }
}

// The browser took the pointer away, so the thread is kept but isn't judged.
pub fn interrupt(id: Int) {
  if @pointer?.id == id { @pointer = none }
}

pub fn move_needle(right: Int, down: Int, is_upright: Bool) {
  @needle = moved(@needle else first_place, right, down, is_upright)
}

// This does what a tap at the needle would. If the needle isn't showing, it just appears.
pub fn tie_at_needle() {
  claim never uses Round.end

  if @needle is some(at) { game.begin_stroke(at) } else { @needle = first_place }
}
