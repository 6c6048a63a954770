// The birds after the verdict, when the bridge lights up and the others scatter.
import browser

import ../flock { Bird, river_length, river_width }
import ../geometry { Point }
import ../scene { Reveal, ramp }
import ../sky { Sky }
import ./brush { Color, Pen, glow }
import ./magpie { Magpie, Pose, gliding }

const amber = Color { red: 255, green: 176, blue: 70 }
const cream = Color { red: 255, green: 238, blue: 180 }

// The light runs along the bridge from its tail to its head, as `lit` goes from 0 to 1.
pub fn paint_bridge_light(pen: Pen, path: [Point], lit: F64) {
  front = lit * F64(path.size + 2)
  for i, at in path {
    glow(pen, F64(at.x), F64(at.y), 120.0, amber, 0.62 * ramp(front - F64(i), 0.0, 2.0))
  }

  // A brighter core goes behind each bird, and halfway to the next.
  for i, at in path {
    brightness = ramp(front - F64(i), 0.0, 2.0)
    halfway = at.toward(path[min(i + 1, path.size - 1)], 0.5)
    glow(pen, F64(at.x), F64(at.y), 62.0, cream, brightness)
    glow(pen, F64(halfway.x), F64(halfway.y), 50.0, cream, 0.8 * brightness)
  }
}

// With no clock, the bridge's wings are still, and the other birds fade where they are.
pub fn paint_revealed_birds(pen: Pen, magpie: Magpie, sky: Sky, ending: Reveal, clock: F64?) {
  seconds = clock else 0.0
  for i, bird in sky.birds[..sky.span] {
    wingspan = 1.0 + 0.22 * ending.lit * (1.0 + (seconds * 4.0 - F64(i) * 0.8).sin())
    magpie.paint(pen, Pose { ..gliding(bird), wingspan })
  }

  path = sky.path()
  opacity = pen.global_alpha
  for i, bird in sky.birds[sky.span..] {
    flown = max(0.0, ending.seconds_scattering - 0.05 * F64(i % 11))
    if flown >= 1.9 { continue }
    pose = if clock is none { gliding(bird) } else { fleeing(bird, way_out(bird, path), flown) }
    pen.global_alpha = opacity * (1.0 - ramp(flown, 0.9, 1.9)) * visibility(pose)
    magpie.paint(pen, pose)
  }
}

// A bird fades with the river, before it can fly behind the page's words.
fn visibility(pose: Pose) -> F64 {
  1.0 - ramp(max(-pose.y, pose.y - F64(river_length)), 0.0, 110.0)
}

// A startled bird wheels away from the bridge, speeds up, and climbs toward the viewer.
fn fleeing(bird: Bird, away: F64, seconds: F64) -> Pose {
  distance = 40.0 * seconds + 210.0 * seconds * seconds
  wheel = (away - F64(bird.heading) + 180.0).floor_mod(360.0) - 180.0
  Pose {
    x: F64(bird.at.x) + distance * away.to_radians().cos(),
    y: F64(bird.at.y) + distance * away.to_radians().sin(),
    degrees: F64(bird.heading) + wheel * ramp(seconds, 0.0, 0.4),
    size: 1.0 + 0.25 * seconds * seconds,
    wingspan: 1.0 + ramp(seconds, 0.0, 0.2) * (0.35 + 0.65 * (seconds * 24.0 + away).sin()),
  }
}

// This is up or down the river, whichever side of the bridge the bird is on, and fans outward.
fn way_out(bird: Bird, path: [Point]) -> F64 {
  nearest = path.min_by(at => at.squared_distance(bird.at)) else return 0.0
  lean = F64(bird.at.x - river_width / 2) / 16.0 + F64(bird.heading % 30 - 15)
  if bird.at.y < nearest.y { lean - 90.0 } else { 90.0 - lean }
}
