// Where the two stars wait, and the way that they take over the bridge.
import ./flock { river_width }
import ./geometry { Point }

// They wait in the same places in every sky, so they don't show where the bridge begins or ends.
pub const weaver_home = Point { x: -112, y: 250 }
pub const cowherd_home = Point { x: river_width + 112, y: 590 }

// They stop this far short of the middle, so that they stand side by side.
const last_gap = 25.0

// The places of the Weaver Girl and the Cowherd. `crossed` goes from 0 at home to 1 when they meet.
pub fn places(path: [Point], crossed: F64) -> (Point, Point) {
  is_from_left = path is [first, .., last] and first.x < last.x
  left_to_right = if is_from_left { path.list() } else { path.reversed() }
  route: List<Point> = [weaver_home] + left_to_right + [cowherd_home]
  walked = (length(route) / 2.0 - last_gap) * crossed
  (along(route, walked), along(route.reversed(), walked))
}

fn length(route: [Point]) -> F64 {
  var total = 0.0
  for i in 1..route.size { total += route[i - 1].distance(route[i]) }
  total
}

fn along(route: [Point], distance: F64) -> Point {
  var left = distance
  for i in 1..route.size {
    leg = route[i - 1].distance(route[i])
    if left < leg { return route[i - 1].toward(route[i], left / leg) }
    left -= leg
  }

  route[route.size - 1]
}
