// Threads for the judge, and bridges to judge them against.
import ../bridge { Bend }
import ../geometry { Point }
import ../thread { Thread }
import ./skies { skies }

pub fn paths(bend: Bend, count: Size) -> List<List<Point>> {
  skies(bend, count).map(dealt => dealt.path())
}

// The stitches that one drag through these points lays.
pub fn traced(points: [Point]) -> List<Point> {
  var thread = Thread()
  thread.begin_stroke(points[0])
  for point in points { thread.draw_to(point) }
  thread.stitches
}

pub fn traced_pairs(pairs: [(Int, Int)]) -> List<Point> {
  traced(pairs.map(((x, y)) => Point { x, y }))
}

// This goes around just outside the river, close to the birds that are nearest to its edges.
pub const lap = [
  (-30, -3), (1600, -3), (1403, -200), (1403, -30), (1403, 1040), (1600, 843), (1430, 843),
  (-200, 843), (-3, 1040), (-3, 870), (-3, -30),
]
