// What makes a list of birds a bridge.
import ./flock { Bird, reach, river_width }
import ./geometry { Point, angle_between }

// How many degrees the bridge turns, left or right, at each of its birds.
pub type Bend = Int where 20 <= it <= 80

// How many degrees a single turn may differ from the sky's bend.
pub const wobble = 4

// A bridge's end birds are at most this far from their banks.
pub const shore = 70

pub const fewest_birds = 14
pub const most_birds = 30

// Two birds are parallel if their headings differ by at most this many degrees.
const parallel = 10

// More parallel birds in a row than this would show at once, with nothing to join up.
pub const longest_band = 4

// How far a bird may point from the next one and still lead to it. A bird of the bridge points
// halfway through its turn, so it's off by half of the bend.
pub fn slack(bend: Bend) -> Int { bend / 2 + 5 }

// Whether two neighbors line up head to tail, as smoothly as a bridge of this bend has to.
pub fn leads_to(from: Bird, to: Bird, bend: Bend) -> Bool {
  if from.at == to.at or not from.at.is_within(reach, to.at) { return false }
  way = from.at.direction_to(to.at)
  angle_between(from.heading, way) <= slack(bend) and angle_between(to.heading, way) <= slack(bend)
}

pub fn is_chain(birds: [Bird], bend: Bend) -> Bool {
  every i in 1..birds.size { leads_to(birds[i - 1], birds[i], bend) }
}

pub fn is_bridge(birds: [Bird], bend: Bend) -> Bool {
  fewest_birds <= birds.size <= most_birds
    and joins_banks(birds[0].at, birds[birds.size - 1].at, shore)
    and is_chain(birds, bend)
    and bends_by(birds, bend)
    and not has_long_band(birds)
}

fn has_long_band(birds: [Bird]) -> Bool {
  any end in 0..=birds.size { ends_in_band(birds[..end], longest_band + 1) }
}

// Whether the last `count` birds make a row in which each is parallel to the one before.
pub fn ends_in_band(birds: [Bird], count: Size) -> Bool {
  count <= birds.size and every i in birds.size - count + 1..birds.size {
    angle_between(birds[i - 1].heading, birds[i].heading) <= parallel
  }
}

pub fn joins_banks(a: Point, b: Point, margin: Int) -> Bool {
  min(a.x, b.x) <= margin and river_width - max(a.x, b.x) <= margin
}

fn bends_by(birds: [Bird], bend: Bend) -> Bool {
  every i in 2..birds.size {
    (turn(birds[i - 2].at, birds[i - 1].at, birds[i].at) - bend).abs() <= wobble
  }
}

fn turn(from: Point, by_way_of: Point, to: Point) -> Int {
  angle_between(from.direction_to(by_way_of), by_way_of.direction_to(to))
}
