// A random walk that proposes a bridge, tuned so that its shape is hard to guess. No rule of
// bridge.stet depends on that tuning. But links and remembered vigils do, since a change to any
// number here, or to the order of the random draws, deals them other skies.
import random { Rng }

import ./bridge { Bend, ends_in_band, is_bridge, longest_band, most_birds, shore, wobble }
import ./flock { Bird, gap, reach, river_length, river_width }
import ./geometry { Point, direction_of }
import ./outline
import ./spacing

// The walk keeps this far from the ends of the river, so that it has birds on both sides.
const verge = 60

const batch_size = 20

// Proposes the bridge that's least like the others of a batch. A common shape seldom gets through,
// so there's little to be won by learning one.
pub fn propose(bend: Bend, edit rng: Rng) -> List<Bird> {
  claim is_bridge(result, bend) and flock.is_spread_out(result)

  var batch = List<List<Bird>>()
  while batch.size < batch_size {
    invariant every birds in batch { is_bridge(birds, bend) and flock.is_spread_out(birds) }

    if wander(bend, edit rng) is some(birds) { batch.push(birds) }
  }

  batch[outline.odd_one_out(batch.map(outline.of))]
}

// Takes one random walk from the left bank. Most walks go astray, and then this returns none.
fn wander(bend: Bend, edit rng: Rng) -> List<Bird>? {
  claim if result is some(birds) { is_bridge(birds, bend) and flock.is_spread_out(birds) }

  var birds = try cross_river(bend, edit rng)
  if swing(birds) < least_swing(bend) or not spacing.has_usual_steps(birds) { return none }
  if rng.chance(0.5) { birds = birds.reversed().map(turned_around) }
  if is_bridge(birds, bend) and flock.is_spread_out(birds) { birds } else { none }
}

fn cross_river(bend: Bend, edit rng: Rng) -> List<Bird>? {
  var birds = List<Bird>()
  var at = Point { x: rng.between(0, shore), y: 0 }
  var course = F64(rng.between(-100, 100))
  var side = if rng.chance(0.5) { 1.0 } else { -1.0 }
  while birds.size < most_birds {
    side = try choose_side(side, course, bend, ends_in_band(birds, longest_band), edit rng)
    swerve = side * F64(choose_turn(bend, edit rng))
    birds.push(Bird { at, heading: direction_of(course + swerve / 2.0) })
    if at.x >= river_width - shore { return slid_onto_river(birds, edit rng) }
    is_gaining = (course + swerve).abs() < course.abs()
    course += swerve
    at = at.moved(step_length(bend, is_gaining, edit rng), course)
  }

  none
}

// A walk is placed only once its shape is known, so that few are lost over the ends of the river.
// It goes against one end or the other, or else most bridges would share the middle.
fn slid_onto_river(birds: [Bird], edit rng: Rng) -> List<Bird>? {
  heights = birds.map(bird => bird.at.y)
  (least, most) = (verge - (try heights.min()), river_length - verge - (try heights.max()))
  if least > most { return none }
  shift = if rng.chance(0.5) { least } else { most }
  birds.map(bird => Bird { ..bird, at: Point { x: bird.at.x, y: bird.at.y + shift } })
}

// Changing sides leaves a bird parallel to the one before. So at the end of a band, the walk has to
// keep curling the same way. It gives up rather than turn far back.
fn choose_side(last_side: F64, course: F64, bend: Bend, must_curl: Bool, edit rng: Rng) -> F64? {
  curliness = if is_short_of_birds(bend) { 0.5 } else { 0.6 }
  side = if must_curl or rng.chance(curliness) { last_side } else { -last_side }
  if (course + side * F64(bend)).abs() <= 65.0 + 0.78 * F64(bend) { return side }
  if must_curl { none } else { -side }
}

// A sharp bridge needs nearly all of its birds just to get across. So it eases its turns, and takes
// its long steps toward the far bank, which leaves it more birds to roam with.
fn is_short_of_birds(bend: Bend) -> Bool { bend >= 65 }

fn choose_turn(bend: Bend, edit rng: Rng) -> Int {
  is_eased = is_short_of_birds(bend) and rng.chance(0.7)
  bend + if is_eased { 1 - wobble } else { rng.between(1 - wobble, wobble - 1) }
}

// As between neighbors in a scattered flock, short steps are more common than long ones.
fn step_length(bend: Bend, is_gaining: Bool, edit rng: Rng) -> F64 {
  var share = rng.float()
  if is_short_of_birds(bend) {
    for _ in 0..2 {
      share = if is_gaining { max(share, rng.float()) } else { min(share, rng.float()) }
    }
  }

  F64(gap + 2) + F64(reach - gap - 4) * share.pow(1.3)
}

// A bridge swings at least this far, so that a straight guess seldom wins. A sharp one has to swing
// further, since its own wiggles make up more of that. At 75 degrees, which only a vigil has, it
// swings 40 further again. That has to stay, since vigils that have been shared or remembered
// depend on it for their skies.
fn least_swing(bend: Bend) -> F64 {
  F64(240 + 2 * bend + if bend == 75 { 40 } else { 0 })
}

// The breadth of the strip that the birds fill, around the line between the first and the last.
fn swing(birds: [Bird]) -> F64 {
  [first, .., last] = birds else return 0.0
  slope = F64(last.at.y - first.at.y) / F64(last.at.x - first.at.x)
  offsets = birds.map(bird => F64(bird.at.y - first.at.y) - slope * F64(bird.at.x - first.at.x))
  (offsets.max() else 0.0) - (offsets.min() else 0.0)
}

fn turned_around(bird: Bird) -> Bird { Bird { ..bird, heading: (bird.heading + 180) % 360 } }
