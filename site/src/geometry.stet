// Places and directions in the sky. They're whole numbers, so that the rules are exact.

const far = 10_000

pub type Coordinate = Int where -far <= it <= far

// Degrees clockwise from the x axis, since y points down.
pub type Direction = Int where 0 <= it < 360

pub data Point { x: Coordinate, y: Coordinate }

pub fn Point.nearest(x: F64, y: F64) -> Point {
  Point { x: x.round().to_int_clamped(-far, far), y: y.round().to_int_clamped(-far, far) }
}

pub fn Point.squared_distance(self, other: Point) -> Int {
  (@x - other.x) * (@x - other.x) + (@y - other.y) * (@y - other.y)
}

pub fn Point.distance(self, other: Point) -> F64 { F64(@squared_distance(other)).sqrt() }

pub fn Point.is_within(self, distance: Coordinate, other: Point) -> Bool {
  @squared_distance(other) <= distance * distance
}

pub fn Point.direction_to(self, other: Point) -> Direction {
  direction_of(F64(other.y - @y).atan2(F64(other.x - @x)).to_degrees())
}

pub fn Point.moved(self, distance: F64, degrees: F64) -> Point {
  radians = degrees.to_radians()
  Point.nearest(F64(@x) + distance * radians.cos(), F64(@y) + distance * radians.sin())
}

// The point that's `share` of the way from here to `other`.
pub fn Point.toward(self, other: Point, share: F64) -> Point {
  Point.nearest(F64(@x) + F64(other.x - @x) * share, F64(@y) + F64(other.y - @y) * share)
}

pub fn direction_of(degrees: F64) -> Direction { degrees.round().to_int_clamped().floor_mod(360) }

// The smaller of the two turns that lead from one direction to the other.
pub fn angle_between(a: Direction, b: Direction) -> Int {
  claim 0 <= result <= 180
  claim (a + result) % 360 == b or (b + result) % 360 == a

  difference = (a - b).abs()
  min(difference, 360 - difference)
}
