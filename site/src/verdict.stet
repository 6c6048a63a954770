// Decides whether a thread follows the bridge.
import ./flock { is_over_river }
import ./geometry { Point }
import ./sky { Sky }

// The thread touches a bird if it passes this close. That's generous, since it's drawn from memory.
const grasp = 65

// A stitch is astray if it's further than this from every bird of the bridge.
const leeway = 85

// The most stitches that may be astray, for each bird of the bridge. A trace lays seven to nine for
// each, so this is about the quarter that's forgiven in a thread which crosses just once.
const most_astray_per_bird = 3

pub type Outcome = found | too_few_birds | wandered

pub data Verdict { outcome: Outcome, touched: Int, span: Int }

// Thread that's off the river is free, so it mustn't earn anything either.
pub fn touches(stitches: [Point], bird: Point) -> Bool {
  claim result == any stitch in stitches {
    0 <= stitch.x <= 1400 and 0 <= stitch.y <= 840 and stitch.squared_distance(bird) <= 65 * 65
  }

  stitches.any(stitch => stitch.is_within(grasp, bird) and is_over_river(stitch))
}

// It's natural to start from a star, so the part of a thread that's outside the flock is free.
fn is_astray(stitch: Point, path: [Point]) -> Bool {
  is_over_river(stitch) and not path.any(bird => stitch.is_within(leeway, bird))
}

// The bridge is found if the thread touches three quarters of its birds, and no more than a quarter
// of the thread is astray. The second rule is what stops a scribble over the whole sky. It has a
// limit that's set by the bridge too, since a player can make the thread as long as they like.
pub fn judge(stitches: [Point], path: [Point]) -> Verdict {
  claim result.span == path.size and result.touched == path.count(bird => touches(stitches, bird))

  spec strays = stitches.count(stitch => is_astray(stitch, path))
  claim (result.outcome == :found)
    == (4 * result.touched >= 3 * path.size
      and 4 * strays <= stitches.count(is_over_river)
      and strays <= 3 * path.size)

  touched = path.count(bird => touches(stitches, bird))
  astray = stitches.count(stitch => is_astray(stitch, path))
  outcome: Outcome = if 4 * touched < 3 * path.size {
    :too_few_birds
  } else if 4 * astray > stitches.count(is_over_river)
      or astray > most_astray_per_bird * path.size {
    :wandered
  } else {
    :found
  }

  Verdict { outcome, touched, span: path.size }
}

// Someone who passes through every bird, and never gets more than 60 from one while over the river,
// is never refused. The middle of the longest step is 56 from its ends.
pub proof fn a_faithful_trace_wins(stitches: [Point], path: [Point]) {
  require every bird in path {
    any stitch in stitches {
      is_over_river(stitch) and stitch.squared_distance(bird) <= 12 * 12
    }
  }

  require every stitch in stitches {
    not is_over_river(stitch) or any bird in path { stitch.squared_distance(bird) <= 60 * 60 }
  }

  claim judge(stitches, path).outcome == :found
}

// Nobody wins with a thread that stays more than 100 from every bird, or with no thread at all.
pub proof fn a_distant_trace_loses(stitches: [Point], path: [Point]) {
  require not path.is_empty()
  require every bird in path {
    every stitch in stitches { stitch.squared_distance(bird) > 100 * 100 }
  }

  claim judge(stitches, path).outcome != :found
}

// A thread that never enters the river touches no bird of any sky, however close it comes.
pub proof fn a_lap_of_the_river_loses(stitches: [Point], sky: Sky) {
  require every stitch in stitches {
    stitch.x < 0 or stitch.x > 1400 or stitch.y < 0 or stitch.y > 840
  }

  claim judge(stitches, sky.path()).touched == 0
  claim judge(stitches, sky.path()).outcome == :too_few_birds
}

// Touching every bird is no help to a scribble, with over a quarter of its length far from them.
pub proof fn a_scribble_loses(stitches: [Point], path: [Point]) {
  require every stitch in stitches { 0 <= stitch.x <= 1400 and 0 <= stitch.y <= 840 }
  require 4 * stitches.count(stitch => path.all(bird => stitch.squared_distance(bird) > 85 * 85))
    > stitches.size

  claim judge(stitches, path).outcome != :found
}

// Nothing else in a thread makes up for wandering as far as the river is wide, which is 117
// stitches. So a scribble can't be saved by going over a few known birds again and again.
pub proof fn a_long_detour_loses(stitches: [Point], sky: Sky) {
  require stitches.count(stitch => is_lost_in_flock(stitch, sky.path())) >= 117

  claim judge(stitches, sky.path()).outcome != :found
}

spec fn is_lost_in_flock(stitch: Point, path: [Point]) -> Bool {
  0 <= stitch.x <= 1400
    and 0 <= stitch.y <= 840
    and path.all(bird => stitch.squared_distance(bird) > 85 * 85)
}
