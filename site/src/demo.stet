// The title screen teaches the game by playing it. Times are in milliseconds.
import random

import ./round { Round, wait_for_moon }
import ./sky

const first_stitch = 2500
const time_per_bird = 110
const time_to_admire = 8000
const half_traced = 3800

pub type Demo { pub readonly round: Round, number: Int }

pub fn Demo.new(number: Int) -> Demo {
  // No night has a negative number, so the demo never gives away a sky that will be played.
  var rng = random.stream(-1, number)
  var round = Round(sky.deal(20 + 10 * (number % 2), edit rng), :gaze)
  round.advance(wait_for_moon)
  Demo { round, number }
}

pub fn Demo.advance(edit self, time: u16) {
  @round.advance(time)
  if @round.can_trace() {
    trace_bridge(edit @round)
  } else if @round.stage_time >= time_to_admire {
    self = Demo(@number + 1)
  }
}

// Skips to a picture of a half-traced bridge and stays there, for someone who wants less motion.
pub fn Demo.hold_still(edit self) {
  if @round.can_trace() and @round.stage_time < half_traced {
    @advance(u16(half_traced - @round.stage_time))
  }
}

// Draws the thread afresh, as far along the bridge as the time allows.
fn trace_bridge(edit round: Round) {
  if round.stage_time < first_stitch { return }
  path = round.sky.path()
  progress = round.stage_time - first_stitch
  passed = min(progress / time_per_bird, path.size - 1)
  round.clear_thread()
  round.begin_stroke(path[0])
  for bird in path[..passed + 1] { round.draw_to(bird) }
  if path.get(passed + 1) is some(next) {
    round.draw_to(path[passed].toward(next, F64(progress % time_per_bird) / F64(time_per_bird)))
  } else {
    _ = round.end()
  }
}
