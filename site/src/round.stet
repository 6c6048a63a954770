// One sky, from the wait for the moon to the verdict. Times are in milliseconds.
import ./geometry { Point }
import ./look { Look }
import ./sky { Sky }
import ./thread { Thread }
import ./verdict { Verdict, judge }

pub const wait_for_moon = 1200
const time_to_settle = 900

// The flock can be seen only while the stage is moonlit, and again once the round has ended.
pub type Stage = waiting | moonlit | dark | ended(Verdict)

pub type Round {
  pub readonly sky: Sky,
  pub readonly look: Look,
  pub readonly thread: Thread = Thread(),
  pub readonly stage: Stage = :waiting,
  pub readonly stage_time: Int = 0,
  pub readonly was_look_skipped: Bool = false,
  pub readonly ended_in_moonlight: Bool = false,
}
  claim @stage_time >= 0
  claim if @stage == :waiting { @stage_time < wait_for_moon }
  // The moon is never out for longer than the look allows.
  claim if @stage == :moonlit { @stage_time < @look.milliseconds() }
  // The verdict is always that of the thread which is shown.
  claim if @stage is :ended(verdict) { verdict == judge(@thread.stitches, @sky.path()) }
  // Nothing that the player does swaps the sky or winds the clock back, so there's only one look.
  claim every method { @sky == old @sky and @look == old @look }
  claim every method {
    order(@stage) > order(old @stage) or (@stage == old @stage and @stage_time >= old @stage_time)
  }
  // A thread can't be mended once the bridge has been shown.
  claim every method {
    if old @stage is :ended(_) { @thread == old @thread }
  }
  // Nor does tracing cut the look short, or give a verdict.
  claim every method except [advance, skip_look, end] { @stage == old @stage }

spec fn order(stage: Stage) -> Int {
  match stage {
    :waiting => 0
    :moonlit => 1
    :dark => 2
    :ended(_) => 3
  }
}

pub fn Round.new(sky: Sky, look: Look) -> Round {
  claim result.stage == :waiting and result.thread.stitches.is_empty()
  claim result.sky == sky and result.look == look

  Round { sky, look }
}

pub fn Round.advance(edit self, time: u16) {
  // There's no second look, and time alone never ends a round.
  claim if old @stage is :dark | :ended(_) { @stage == old @stage }
  claim if old @stage == :moonlit { @stage is :moonlit | :dark }

  // The look isn't skipped, and all of its time is counted, until its seconds are up.
  claim if old @stage == :waiting { @stage == :waiting or (@stage, @stage_time) == (:moonlit, 0) }
  claim if old @stage == :waiting { (@stage == :moonlit) == old @is_moon_due(time) }
  claim if @stage == old @stage { @stage_time == old @stage_time + time }
  claim if old @stage == :moonlit {
    (@stage == :dark) == (old @stage_time + time >= 1000 * @look.seconds)
  }

  @stage_time += time
  if @stage == :waiting and @stage_time >= wait_for_moon {
    (@stage, @stage_time) = (:moonlit, 0)
  } else if @stage == :moonlit and @stage_time >= @look.milliseconds() {
    (@stage, @stage_time) = (:dark, 0)
  }
}

// Whether the moon comes out if this much more time passes.
pub fn Round.is_moon_due(self, time: u16) -> Bool {
  @stage == :waiting and @stage_time + time >= wait_for_moon
}

// Goes straight to the dark, for a sky that has had its look elsewhere.
pub fn Round.skip_look(edit self) {
  claim if old @stage == :waiting { @stage == :dark } else { identical(self, old self) }

  if @stage == :waiting { (@stage, @stage_time, @was_look_skipped) = (:dark, 0, true) }
}

pub fn Round.can_trace(self) -> Bool { @stage is :moonlit | :dark }

// A verdict, or a sky with no look, comes straight from a press. Until a double click is over, its
// second half mustn't land on whatever has taken that button's place.
pub fn Round.is_settling(self) -> Bool {
  (@stage is :ended(_) or @was_look_skipped) and @stage_time < time_to_settle
}

// How much of the look is left, from 1 down to 0.
pub fn Round.look_left(self) -> F64 {
  match @stage {
    :waiting => 1.0
    :moonlit => 1.0 - F64(@stage_time) / F64(@look.milliseconds())
    else => 0.0
  }
}

pub fn Round.begin_stroke(edit self, at: Point) {
  if @can_trace() { @thread.begin_stroke(at) }
}

pub fn Round.draw_to(edit self, to: Point) {
  if @can_trace() { @thread.draw_to(to) }
}

pub fn Round.clear_thread(edit self) {
  if @can_trace() { @thread = Thread() }
}

// Returns the verdict, but only the first time, so that no sky is counted twice.
pub fn Round.end(edit self) -> Verdict? {
  claim (result is not none) == (old @stage is :moonlit | :dark)
  claim @thread == old @thread
  claim if result is some(verdict) { @stage == :ended(verdict) } else { identical(self, old self) }

  if not @can_trace() { return none }
  verdict = judge(@thread.stitches, @sky.path())
  @ended_in_moonlight = @stage == :moonlit
  (@stage, @stage_time) = (:ended(verdict), 0)
  verdict
}
