// The rough shape of a bridge, for telling how alike two bridges are.
import ./flock { Bird }

// How far down the river a bridge is, at seven places from its left bank to its right.
pub type Outline = List<Int>

pub fn of(birds: [Bird]) -> Outline {
  List.filled_by(7, i => {
    nearest = birds.min_by(bird => (bird.at.x - (100 + 200 * i)).abs())
    nearest?.at.y else panic("a bridge has birds")
  })
}

// The position of the outline that's furthest from its nearest other.
pub fn odd_one_out(outlines: [Outline]) -> Int {
  var oddest = 0, widest_gap = 0
  for i, outline in outlines {
    // The nearest of all is the outline itself.
    gap = outlines.map(other => distance(outline, other)).sorted()[1]
    if gap > widest_gap { (oddest, widest_gap) = (i, gap) }
  }

  oddest
}

fn distance(a: Outline, b: Outline) -> Int {
  List.filled_by(a.size, i => (a[i] - b[i]).abs()).sum()
}

// It needn't be the outermost, if that has a twin.
expect odd_one_out([[0, 0], [0, 10], [300, 400], [800, 800], [790, 800]]) == 2
