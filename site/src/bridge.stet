// What makes a list of birds a bridge, and a random walk that proposes one.
import random { Rng }

import ./flock { Bird, gap, reach, river_length, river_width }
import ./geometry { Point, angle_between, direction_of }
import ./outline
import ./spacing

// How many degrees the bridge turns, left or right, at each of its birds.
pub type Bend = Int where 20 <= it <= 80

// How many degrees a single turn may differ from the sky's bend.
pub const wobble = 4

// A bridge's end birds are at most this far from their banks.
pub const shore = 70

pub const fewest_birds = 14
pub const most_birds = 30

// Two birds are parallel if their headings differ by at most this many degrees.
const parallel = 10

// More parallel birds in a row than this would show at once, with nothing to join up.
const longest_band = 4

// The walk keeps this far from the ends of the river, so that it has birds on both sides.
const verge = 60

const batch_size = 20

// How far a bird may point from the next one and still lead to it. A bird of the bridge points
// halfway through its turn, so it's off by half of the bend.
pub fn slack(bend: Bend) -> Int { bend / 2 + 5 }

// Whether two neighbors line up head to tail, as smoothly as a bridge of this bend has to.
pub fn leads_to(from: Bird, to: Bird, bend: Bend) -> Bool {
  if from.at == to.at or not from.at.is_within(reach, to.at) { return false }
  way = from.at.direction_to(to.at)
  angle_between(from.heading, way) <= slack(bend) and angle_between(to.heading, way) <= slack(bend)
}

pub fn is_chain(birds: [Bird], bend: Bend) -> Bool {
  every i in 1..birds.size { leads_to(birds[i - 1], birds[i], bend) }
}

pub fn is_bridge(birds: [Bird], bend: Bend) -> Bool {
  fewest_birds <= birds.size <= most_birds
    and joins_banks(birds[0].at, birds[birds.size - 1].at, shore)
    and is_chain(birds, bend)
    and bends_by(birds, bend)
    and not has_long_band(birds)
}

fn has_long_band(birds: [Bird]) -> Bool {
  any end in 0..=birds.size { ends_in_band(birds[..end], longest_band + 1) }
}

// Whether the last `count` birds make a row in which each is parallel to the one before.
pub fn ends_in_band(birds: [Bird], count: Size) -> Bool {
  count <= birds.size and every i in birds.size - count + 1..birds.size {
    angle_between(birds[i - 1].heading, birds[i].heading) <= parallel
  }
}

pub fn joins_banks(a: Point, b: Point, margin: Int) -> Bool {
  min(a.x, b.x) <= margin and river_width - max(a.x, b.x) <= margin
}

fn bends_by(birds: [Bird], bend: Bend) -> Bool {
  every i in 2..birds.size {
    (turn(birds[i - 2].at, birds[i - 1].at, birds[i].at) - bend).abs() <= wobble
  }
}

fn turn(from: Point, by_way_of: Point, to: Point) -> Int {
  angle_between(from.direction_to(by_way_of), by_way_of.direction_to(to))
}

// Proposes the bridge that's least like the others of a batch. A common shape seldom gets through,
// so there's little to be won by learning one.
pub fn propose(bend: Bend, edit rng: Rng) -> List<Bird> {
  claim is_bridge(result, bend) and flock.is_spread_out(result)

  var batch = List<List<Bird>>()
  while batch.size < batch_size {
    invariant every birds in batch { is_bridge(birds, bend) and flock.is_spread_out(birds) }

    if wander(bend, edit rng) is some(birds) { batch.push(birds) }
  }

  batch[outline.odd_one_out(batch.map(outline.of))]
}

// Takes one random walk from the left bank. Most walks go astray, and then this returns none.
fn wander(bend: Bend, edit rng: Rng) -> List<Bird>? {
  claim if result is some(birds) { is_bridge(birds, bend) and flock.is_spread_out(birds) }

  var birds = try walk(bend, edit rng)
  if swing(birds) < least_swing(bend) or not spacing.has_usual_steps(birds) { return none }
  if rng.chance(0.5) { birds = birds.reversed().map(turned_around) }
  if is_bridge(birds, bend) and flock.is_spread_out(birds) { birds } else { none }
}

fn walk(bend: Bend, edit rng: Rng) -> List<Bird>? {
  var birds = List<Bird>()
  var at = Point { x: rng.between(0, shore), y: 0 }
  var course = F64(rng.between(-100, 100))
  var side = if rng.chance(0.5) { 1.0 } else { -1.0 }
  while birds.size < most_birds {
    side = try choose_side(side, course, bend, ends_in_band(birds, longest_band), edit rng)
    swerve = side * F64(choose_turn(bend, edit rng))
    birds.push(Bird { at, heading: direction_of(course + swerve / 2.0) })
    if at.x >= river_width - shore { return slid_onto_river(birds, edit rng) }
    is_gaining = (course + swerve).abs() < course.abs()
    course += swerve
    at = at.moved(step_length(bend, is_gaining, edit rng), course)
  }

  none
}

// A walk is placed only once its shape is known, so that few are lost over the ends of the river.
// It goes against one end or the other, or else most bridges would share the middle.
fn slid_onto_river(birds: [Bird], edit rng: Rng) -> List<Bird>? {
  heights = birds.map(bird => bird.at.y)
  (least, most) = (verge - (try heights.min()), river_length - verge - (try heights.max()))
  if least > most { return none }
  shift = if rng.chance(0.5) { least } else { most }
  birds.map(bird => Bird { ..bird, at: Point { x: bird.at.x, y: bird.at.y + shift } })
}

// Changing sides leaves a bird parallel to the one before. So at the end of a band, the walk has to
// keep curling the same way. It gives up rather than turn far back.
fn choose_side(last_side: F64, course: F64, bend: Bend, must_curl: Bool, edit rng: Rng) -> F64? {
  curliness = if is_short_of_birds(bend) { 0.5 } else { 0.6 }
  side = if must_curl or rng.chance(curliness) { last_side } else { -last_side }
  if (course + side * F64(bend)).abs() <= 65.0 + 0.78 * F64(bend) { return side }
  if must_curl { none } else { -side }
}

// A sharp bridge needs nearly all of its birds just to get across. So it eases its turns, and takes
// its long steps toward the far bank, which leaves it more birds to roam with.
fn is_short_of_birds(bend: Bend) -> Bool { bend >= 65 }

fn choose_turn(bend: Bend, edit rng: Rng) -> Int {
  is_eased = is_short_of_birds(bend) and rng.chance(0.7)
  bend + if is_eased { 1 - wobble } else { rng.between(1 - wobble, wobble - 1) }
}

// As between neighbors in a scattered flock, short steps are more common than long ones.
fn step_length(bend: Bend, is_gaining: Bool, edit rng: Rng) -> F64 {
  var share = rng.float()
  if is_short_of_birds(bend) {
    for _ in 0..2 {
      share = if is_gaining { max(share, rng.float()) } else { min(share, rng.float()) }
    }
  }

  F64(gap + 2) + F64(reach - gap - 4) * share.pow(1.3)
}

// A bridge swings at least this far, so that a straight guess seldom wins. A sharp one has to swing
// further, since its own wiggles make up more of that. At 75 degrees it takes a little more again
// to keep a tuned guess under one win in ten. No night has that bend, so no night's skies depend on
// it.
fn least_swing(bend: Bend) -> F64 {
  F64(240 + 2 * bend + if bend == 75 { 40 } else { 0 })
}

// The breadth of the strip that the birds fill, around the line between the first and the last.
fn swing(birds: [Bird]) -> F64 {
  [first, .., last] = birds else return 0.0
  slope = F64(last.at.y - first.at.y) / F64(last.at.x - first.at.x)
  offsets = birds.map(bird => F64(bird.at.y - first.at.y) - slope * F64(bird.at.x - first.at.x))
  (offsets.max() else 0.0) - (offsets.min() else 0.0)
}

fn turned_around(bird: Bird) -> Bird { Bird { ..bird, heading: (bird.heading + 180) % 360 } }
