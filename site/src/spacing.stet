// Compares the spacing of the bridge with that of the other birds, so that only direction reveals
// it.
import math

import ./flock { Bird, reach, river_length, river_width }

// The most by which the bridge's spacing may differ from the flock's, as a share of the flock's.
const tolerance = 0.03

// The distance between neighbors in a scattered flock, on average.
const usual_step = 88.5

// The first `span` birds are the bridge. They blend in if they have as much room and as many
// neighbors as the others do, and follow each other at the distance that's usual between neighbors.
pub fn blends_in(birds: [Bird], span: Size) -> Bool {
  require span <= birds.size

  (bridge, others) = (birds[..span], birds[span..])
  is_alike(elbow_room(bridge, birds), elbow_room(others, birds))
    and is_alike(crowding(bridge, birds), crowding(others, birds))
    and is_alike(mean(steps(bridge)), mean(neighbor_distances(others)))
}

// A chain whose steps aren't like those of most flocks would seldom blend in with one.
pub fn has_usual_steps(chain: [Bird]) -> Bool { is_alike(mean(steps(chain)), usual_step) }

fn is_alike(figure: F64, usual: F64) -> Bool { figure.is_near(usual, usual * tolerance) }

// How far it is, on average, from one of `some_birds` to the nearest other bird in the sky.
fn elbow_room(some_birds: [Bird], sky: [Bird]) -> F64 {
  mean(some_birds.filter_map(bird => distance_to_nearest(bird, sky)))
}

fn distance_to_nearest(bird: Bird, sky: [Bird]) -> F64? {
  squares = sky.map(other => bird.at.squared_distance(other.at))
  F64(try squares.filter(square => square > 0).min()).sqrt()
}

// How many neighbors one of `some_birds` has, on average. A bird at the flock's edge has fewer
// whether or not it's in the bridge, so it's left out.
fn crowding(some_birds: [Bird], sky: [Bird]) -> F64 {
  inner = some_birds.filter(is_far_from_edges)
  mean(inner.map(bird => F64(sky.count(other => bird.at.is_within(reach, other.at)) - 1)))
}

fn is_far_from_edges(bird: Bird) -> Bool {
  reach <= bird.at.x <= river_width - reach and reach <= bird.at.y <= river_length - reach
}

fn steps(chain: [Bird]) -> List<F64> {
  var lengths = List<F64>()
  for i in 1..chain.size { lengths.push(chain[i - 1].at.distance(chain[i].at)) }
  lengths
}

fn neighbor_distances(birds: [Bird]) -> List<F64> {
  var distances = List<F64>()
  for i, bird in birds {
    for other in birds[..i] {
      if bird.at.is_within(reach, other.at) { distances.push(bird.at.distance(other.at)) }
    }
  }

  distances
}

// The mean of nothing is NaN, which is like no other figure.
fn mean(figures: [F64]) -> F64 { math.sum(figures) / F64(figures.size) }
