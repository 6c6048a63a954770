// The state of the game, and everything that the player can do to it.
import router

import ./demo { Demo }
import ./geometry { Point }
import ./night { Night, NightNumber }
import ./round { Pace, Round }
import ./saved

pub var night = Night(invited_night() else random_night())
pub var round: Round? = none
pub var demo = Demo(0)

// A night keeps the pace that it began with, even if another tab changes the setting.
pub var pace = Pace.look

// The finger or mouse that's tracing. Any other is ignored, so a resting palm does no harm.
var pointer: Int? = none

// A link such as ?night=42 asks for that night's skies.
fn invited_night() -> NightNumber? { NightNumber.of(try (try router.query("night")).to_int()) }

fn random_night() -> NightNumber { Random.below(1_000_000) }

pub fn next_sky() {
  if @night.attempts.is_empty() { @pace = saved.pace }
  @pointer = none
  @round = Round(@night.deal() else return, @pace)
}

pub fn advance(milliseconds: u16) {
  if edit @round is some(round) { round.advance(milliseconds) } else { @demo.advance(milliseconds) }
}

pub fn press(id: Int, at: Point) {
  if (@pointer else id) != id { return }
  @pointer = id
  if edit @round is some(round) { round.begin_stroke(at) }
}

pub fn drag(id: Int, to: Point) {
  if @pointer != id { return }

  // A pointer that was already down when the moon came out begins its stroke here.
  if edit @round is some(round) {
    if round.thread.is_empty() { round.begin_stroke(to) } else { round.draw_to(to) }
  }
}

pub fn release(id: Int) {
  if @pointer != id { return }
  @pointer = none
  if @round?.thread.reaches_across() == true { end_round() }
}

// The browser took the pointer away, so the thread is kept but isn't judged.
pub fn interrupt(id: Int) {
  if @pointer == id { @pointer = none }
}

pub fn clear_thread() {
  if edit @round is some(round) { round.clear_thread() }
}

pub fn end_round() {
  if edit @round is some(round) {
    verdict = round.end() else return
    @night.record(verdict, round.sky.path())
  }
}
