// What the canvas shows besides the flock: the verdict, the stars and their names.
import test_tabs { BrowserTab, TestColor, wait }

import ../geometry { Point }
import ../helpers/player { click_and_wait_for_moon, open_game, start_game, trace_through }
import ../helpers/runs { night_sky_after }
import ../helpers/screen { canvas, colors_at, frame_of }
import ../route
import ../sky { Sky }

with test_tabs

fn is_white(color: TestColor) -> Bool { min(color.r, min(color.g, color.b)) > 245 }
fn is_golden(color: TestColor) -> Bool { color.r > 200 and color.r > color.b + 15 }

test "after a find, only the bridge is left, and the stars meet on it" {
  tab = start_game()
  sky = night_sky_after("")
  path = sky.path()
  homes = [route.weaver_home, route.cowherd_home]
  between_birds = [1, 2, path.size - 2].map(i => path[i].toward(path[i + 1], 0.5))
  expect colors_at(tab, homes).all(is_white) and not colors_at(tab, between_birds).any(is_golden)

  trace_through(tab, path)
  wait(5s)
  (weaver, cowherd) = route.places(path, 1.0)
  expect colors_at(tab, [weaver, cowherd]).all(is_white) and not colors_at(tab, homes).any(is_white)
  expect colors_at(tab, between_birds).all(is_golden)

  // A bird's body is darker than any part of the river.
  bodies = sky.birds.map(bird => bird.at.moved(18.0, F64(bird.heading)))
  expect colors_at(tab, bodies[..3]).all(color => color.b < 50)
  expect colors_at(tab, bodies[sky.span..]).all(color => color.b >= 50)
}

test "after a miss, the bridge is shown and the stars stay apart" {
  tab = start_game()
  path = night_sky_after("").path()
  tab.click("I can’t find it")
  wait(6s)
  expect colors_at(tab, [route.weaver_home, route.cowherd_home]).all(is_white)
  expect colors_at(tab, [path[8].toward(path[9], 0.5)]).all(is_golden)
}

test "the flock can be called back after a verdict, and still scatters from the next" {
  tab = start_game()
  tab.click("I can’t find it")
  wait(6s)
  expect not shows_others(tab, night_sky_after(""))
  tab.click("Show the flock")
  wait(200ms)
  expect shows_others(tab, night_sky_after("")) and tab.is_visible("Hide the flock")
  click_and_wait_for_moon(tab, "Try another at 20°")
  tab.click("I can’t find it")
  wait(6s)
  expect not shows_others(tab, night_sky_after("M"))
}

fn shows_others(tab: BrowserTab, sky: Sky) -> Bool {
  heads = sky.birds[sky.span..sky.span + 10].map(bird => bird.at.moved(18.0, F64(bird.heading)))
  colors_at(tab, heads).any(color => color.b < 50)
}

test "with less motion, the demo holds still and the other birds don't fly" {
  tab = open_game()
  tab.set_reduced_motion(true)
  probes = List.filled_by(14, i => Point { x: 100 * i, y: 60 * i })
  wait(1s)
  still = colors_at(tab, probes)
  wait(7s)
  expect colors_at(tab, probes) == still

  click_and_wait_for_moon(tab, "Begin")
  sky = night_sky_after("")
  tab.click("I can’t find it")
  wait(3400ms)
  heads = sky.birds[sky.span..sky.span + 10].map(bird => bird.at.moved(18.0, F64(bird.heading)))
  expect colors_at(tab, heads).all(color => color.b < 70)
}

// Reads along the line under a star, and gives the places in the sky that have a name's ink.
fn ink_under(tab: BrowserTab, star: Point, width: Int) -> List<Point> {
  frame = frame_of(tab)
  (x, y) = frame.to_window(star)
  line = y + 10.0 + 36.0 * frame.scale
  var inked = List<Point>()
  for offset in -90..=90 {
    at = x + F64(offset)
    if not (0.0 <= at < F64(width)) { continue }
    if tab.color_at(canvas(), at, line) == (TestColor { r: 223, g: 227, b: 255, a: 255 }) {
      inked.push(frame.to_sky(at, line))
    }
  }

  inked
}

test "the stars' names show on the banks, or are left out where there's no room" {
  set_time_limit(120s)
  (width, height, has_room) = each((320, 568, false), (1280, 800, true))
  tab = open_game()
  tab.resize(width, height, pixel_ratio: 2.0)
  wait(1s)
  for star in [route.weaver_home, route.cowherd_home] {
    inked = ink_under(tab, star, width)
    expect inked.filter(place => -124 <= place.x <= 1524) == []
    expect if has_room { inked.size >= 5 } else { inked.is_empty() }
  }
}
