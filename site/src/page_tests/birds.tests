// These read the canvas during the look, to see that only direction sets the bridge's birds apart.
import test_tabs { TestColor, open_blank_tab, wait }

import ../flock { Bird }
import ../geometry { Point }
import ../helpers/player { start_game }
import ../helpers/runs { night_sky_after }
import ../helpers/screen { canvas, colors_at, frame_of }
import ../sky { Sky }

with test_tabs

// A place in the sky, finer than a Point.
type Spot = (F64, F64)

const body = TestColor { r: 10, g: 13, b: 34, a: 255 }
const tail = TestColor { r: 11, g: 51, b: 80, a: 255 }
const wing = TestColor { r: 36, g: 71, b: 156, a: 255 }
const patch = TestColor { r: 246, g: 248, b: 255, a: 255 }

// At this pixel ratio, it shows if a bird is a twentieth too large.
const fine = 2.0

fn first_sky(night: Int) -> Sky { night_sky_after("", number: night) }

fn spot_on(bird: Bird, ahead: F64, aside: F64) -> Spot {
  (sin, cos) = (F64(bird.heading).to_radians().sin(), F64(bird.heading).to_radians().cos())
  (F64(bird.at.x) + ahead * cos - aside * sin, F64(bird.at.y) + ahead * sin + aside * cos)
}

// No part of a bird is more than 35 from its middle.
fn is_clear_of(birds: [Bird], spot: Spot) -> Bool {
  birds.all(bird => (spot.0 - F64(bird.at.x)).hypot(spot.1 - F64(bird.at.y)) > 36.0)
}

// The night whose first sky leaves the most of night 7's bridge uncovered, to compare it with.
fn other_night() -> Int {
  sky = first_sky(7)
  spots =
    sky.birds[..sky.span].flat_map(bird => [20.0, -20.0].map(ahead => spot_on(bird, ahead, 0.0)))
  List.filled_by(20, i => 8 + i).max_by(night => {
    birds = first_sky(night).birds
    spots.count(spot => is_clear_of(birds, spot))
  }) else panic("there are twenty nights")
}

// Begins a night, and reads the canvas after `time`.
fn colors_after(time: Duration, night: Int, spots: [Spot], pixel_ratio: F64) -> List<TestColor> {
  tab = open_blank_tab()
  tab.resize(1400, 950, pixel_ratio: pixel_ratio)
  tab.set_frame_rate(5)
  tab.visit("/?night={night}")
  tab.click("Begin")
  wait(time)
  frame = frame_of(tab)
  var colors = List<TestColor>()
  for (x, y) in spots {
    colors.push(tab.color_at(canvas(), frame.left + x * frame.scale, frame.top + y * frame.scale))
  }

  tab.close()
  colors
}

test "every bird has the same colors, out to the tips of its tail and wings" {
  set_time_limit(120s)
  marks = [(20.0, 0.0, body), (-32.5, 0.0, tail), (2.0, 8.5, wing), (-1.0, -12.5, patch)]
  birds = first_sky(7).birds
  spots = birds.flat_map(bird => marks.map(((ahead, aside, _)) => spot_on(bird, ahead, aside)))
  for colors in colors_after(2s, 7, spots, fine).chunks(marks.size) {
    expect colors == marks.map(mark => mark.2)
  }
}

test "no bird is any larger, and the river around it is the same as in another sky" {
  set_time_limit(120s)
  (sky, other) = (first_sky(7), first_sky(other_night()))
  var spots = List<Spot>(), around_bridge = 0
  for i, bird in sky.birds {
    for (ahead, aside) in [(-36.5, 0.0), (33.5, 0.0), (-6.0, 18.5), (-6.0, -18.5)] {
      spot = spot_on(bird, ahead, aside)
      if is_clear_of(sky.birds[..i] + sky.birds[i + 1..] + other.birds, spot) {
        spots.push(spot)
        if i < sky.span { around_bridge += 1 }
      }
    }
  }

  expect around_bridge >= 30 and spots.size >= 200
  expect colors_after(2s, 7, spots, fine) == colors_after(2s, other_night(), spots, fine)
}

test "before and after the look, one sky can't be told from another" {
  set_time_limit(120s)
  time = each(600ms, 7600ms)
  heads = first_sky(7).birds[..50].map(bird => spot_on(bird, 20.0, 0.0))
  expect colors_after(time, 7, heads, 1.0) == colors_after(time, 8, heads, 1.0)
}

test "the birds all fade in together, and out together" {
  set_time_limit(120s)
  time = each(1400ms, 7000ms)
  (sky, other) = (first_sky(7), first_sky(other_night()))
  heads = sky.birds.map(bird => spot_on(bird, 20.0, 0.0))
  expect heads[..sky.span].count(head => is_clear_of(other.birds, head)) >= 8
  spots = heads.filter(head => is_clear_of(other.birds, head))
  (seen, behind) =
    (colors_after(time, 7, spots, 1.0), colors_after(time, other_night(), spots, 1.0))
  opacities =
    List.filled_by(spots.size, i => { F64(behind[i].b - seen[i].b) / F64(behind[i].b - body.b) })

  expect 0.1 < opacities[0] < 0.9
  expect opacities.all(opacity => opacity.is_near(opacities[0], 0.03))
}

// The contrast between two colors, from 1 to 21, as WCAG defines it.
fn contrast(pale: TestColor, dark: TestColor) -> F64 {
  (luminance(pale) + 0.05) / (luminance(dark) + 0.05)
}

fn luminance(color: TestColor) -> F64 {
  light = [color.r, color.g, color.b].map(level => {
    share = F64(level) / 255.0
    if share <= 0.04045 { share / 12.92 } else { ((share + 0.055) / 1.055).pow(2.4) }
  })

  0.2126 * light[0] + 0.7152 * light[1] + 0.0722 * light[2]
}

expect contrast(TestColor { r: 255, g: 255, b: 255 }, TestColor {}).is_near(21.0, 0.001)

// The furthest that a bird can reach from each corner of the flock, and from along each edge.
fn furthest_reaches() -> List<Spot> {
  var spots = List<Spot>()
  for (x, y) in [(0, 0), (1400, 0), (0, 840), (1400, 840)] {
    for heading in 0..360 by 30 {
      spots.push(spot_on(Bird { at: Point { x, y }, heading }, 35.0, 0.0))
    }
  }

  for x in 0..=1400 by 70 { spots.extend([(F64(x), -35.0), (F64(x), 875.0)]) }
  for y in 0..=840 by 40 { spots.extend([(-35.0, F64(y)), (1435.0, F64(y))]) }
  spots
}

test "a bird in a corner or on an edge stands out clearly from the river, whichever way it points" {
  set_time_limit(120s)

  // Each spot is read in the first sky that leaves it uncovered.
  var unread = furthest_reaches()
  for night in 7..12 {
    birds = first_sky(night).birds
    spots = unread.filter(spot => is_clear_of(birds, spot))
    unread.retain(spot => not is_clear_of(birds, spot))
    for river in colors_after(2s, night, spots, 1.0) {
      expect contrast(river, wing) >= 3.0
      expect contrast(river, tail) >= 4.5 and contrast(river, body) >= 7.0
    }
  }

  expect unread == []
}

test "every bird is painted in its place, with its tail behind it" {
  tab = start_game()
  birds = night_sky_after("").birds
  tails = birds.map(bird => bird.at.moved(-25.0, F64(bird.heading)))
  beside = birds.map(bird => bird.at.moved(25.0, F64(bird.heading) + 70.0))
  expect colors_at(tab, birds.map(bird => bird.at.moved(8.0, F64(bird.heading))))
    .all(color => color.g < 110)
  expect colors_at(tab, tails).all(color => color.g < 110)
  expect colors_at(tab, beside).all(color => color.g > 140)
}
