import random

import ./geometry { Point }

fn bird(x: Int, y: Int, heading: Int) -> Bird { Bird { at: Point { x, y }, heading } }
fn row(y: Int, count: Size) -> List<Bird> { List.filled_by(count, i => bird(100 * i, y, 0)) }

// The bridge isn't its own rival, and three birds are too few to be one.
expect find_rival(row(0, 6) + row(300, 3), 6, 20) is none
expect find_rival(row(0, 6) + row(300, 4), 6, 20) == (6, 7, 8, 9)

// One background bird is enough, if it carries the bridge on or forks off it.
expect find_rival(row(0, 7), 6, 20) == (3, 4, 5, 6)
expect find_rival(row(0, 6) + [bird(350, 70, 54)], 6, 80) is none
expect find_rival(row(0, 6) + [bird(375, 70, 43)], 6, 80) == (1, 2, 3, 6)

test "a chain that's a rival to a sharp bridge is too rough to rival a gentle one" {
  rough = List.filled_by(4, i => bird(100 * i, 300, 30))
  expect find_rival(row(0, 6) + rough, 6, 60) == (6, 7, 8, 9)
  expect find_rival(row(0, 6) + rough, 6, 40) is none
}

test "turning breaks up whole rows of rivals" (seed: Int) {
  var rng = random.new(seed), birds = row(0, 10) + row(100, 10) + row(200, 10)
  expect turn_rivals(edit birds, 10, 80, edit rng)
  expect birds[..10] == row(0, 10)
  expect birds[10..].count(bird => bird.heading != 0) >= 4
}

test "a short cut through the bridge's own birds can't be mended" {
  var rng = random.new(1), birds = row(0, 5)
  birds.swap(1, 2)
  expect not turn_rivals(edit birds, 5, 20, edit rng)
}
