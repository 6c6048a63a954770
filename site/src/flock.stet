// The birds, and how they're scattered evenly over the river of stars.
import random { Rng }

import ./geometry { Direction, Point }

// The river has a bank at x = 0 and another at x = river_width.
pub const river_width = 1400
pub const river_length = 840

// Any two birds are further apart than this.
pub const gap = 70

// Birds that are at most this far apart are neighbors.
pub const reach = 112

// Scattering tries one spot in each square of this size, so it leaves no room for another bird.
const cell = 14

// A bird has no size, color or mark of its own, so none of those can give the bridge away.
pub data Bird { at: Point, heading: Direction }

pub fn is_over_river(point: Point) -> Bool {
  0 <= point.x <= river_width and 0 <= point.y <= river_length
}

// Every bird is over the river, and none crowds another.
pub fn is_spread_out(birds: [Bird]) -> Bool {
  birds.all(bird => is_over_river(bird.at))
    and every later in 0..birds.size { has_room(birds[..later], birds[later].at) }
}

pub fn has_room(birds: [Bird], spot: Point) -> Bool {
  birds.all(bird => not bird.at.is_within(gap, spot))
}

// Wherever a square that's 166 across is laid on the river, there's a bird in it. Its
// center is within 13 of a spot that scattering tries, and that's within 70 of a bird.
pub spec fn has_no_hole(birds: [Bird]) -> Bool {
  every center: Point {
    if 83 <= center.x <= river_width - 83 and 83 <= center.y <= river_length - 83 {
      has_bird_near(birds, center, 83)
    }
  }
}

spec fn has_bird_near(birds: [Bird], center: Point, margin: Int) -> Bool {
  any bird in birds { is_in_square(bird.at, center, margin) }
}

spec fn is_in_square(point: Point, center: Point, margin: Int) -> Bool {
  -margin <= point.x - center.x <= margin and -margin <= point.y - center.y <= margin
}

// Fills the room that's left around `birds` with more, which point every way.
pub fn scatter_around(edit birds: List<Bird>, edit rng: Rng) {
  proved require is_spread_out(birds)
  claim is_spread_out(birds)
  claim has_no_hole(birds)
  claim birds.size >= old birds.size and birds[..old birds.size] == old birds

  // Birds would line up along a hard edge. So spots beyond it are taken too, by birds that are
  // never shown.
  var unseen = List<Bird>()
  spots = shuffled_spots(edit rng)
  for tried, spot in spots {
    // A spot is passed over only if there's a bird near it, and an unseen one is off the river.
    invariant every bird in unseen { not is_over_river(bird.at) }
    invariant every done in spots[..tried] {
      has_bird_near(birds, done, gap) or has_bird_near(unseen, done, gap)
    }

    proof room_is_taken_nearby(birds, spot)
    if not has_room(birds, spot) or not has_room(unseen, spot) { continue }
    bird = Bird { at: spot, heading: rng.below(360) }
    if is_over_river(spot) { birds.push(bird) } else { unseen.push(bird) }
  }
}

proof fn room_is_taken_nearby(birds: [Bird], spot: Point) {
  claim has_room(birds, spot) or has_bird_near(birds, spot, gap)
}

fn shuffled_spots(edit rng: Rng) -> List<Point> {
  claim every place: Point {
    if is_over_river(place) { has_spot_near(result, place) }
  }

  var spots = List<Point>()
  for x in -gap..river_width + gap by cell {
    for y in -gap..river_length + gap by cell {
      invariant every place: Point {
        if is_over_river(place) and (place.x < x or (place.x < x + cell and place.y < y)) {
          has_spot_near(spots, place)
        }
      }

      spots.push(Point { x: x + rng.below(cell), y: y + rng.below(cell) })
    }
  }

  rng.shuffle(edit spots)
  spots
}

spec fn has_spot_near(spots: [Point], place: Point) -> Bool {
  any spot in spots { is_in_square(spot, place, cell - 1) }
}
