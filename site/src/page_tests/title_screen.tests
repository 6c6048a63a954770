import test_tabs { BrowserTab, TestColor, wait }

import ../geometry { Point }
import ../helpers/player { click_and_wait_for_moon, open_game, trace_through }
import ../helpers/runs { night_sky_after }
import ../helpers/screen { canvas, frame_of, headline, lanterns }
import ../helpers/stored { settings_key }
import ../helpers/words { gone, tracing }
import ../route

with test_tabs

test "the chosen look is remembered, and sets how long the moon stays out" {
  tab = open_game()
  expect tab.attribute("Look 6 s", "aria-pressed") == "true"
  tab.click("Glance 3 s")
  tab.reload()
  expect tab.attribute("Look 6 s", "aria-pressed") == "false"
  tab.click("Begin")
  wait(3800ms)
  expect headline(tab) == tracing
  wait(1s)
  expect headline(tab) == gone
}

test "drawing over the demo doesn't touch the game" {
  tab = open_game()
  wait(400ms)
  trace_through(tab, night_sky_after("").path()[..3])
  click_and_wait_for_moon(tab, "Begin")
  expect tab.is_visible("I can’t find it") and lanterns(tab) == 3
}

test "a night keeps its look when another tab changes the setting" {
  tab = open_game()
  click_and_wait_for_moon(tab, "Begin")
  tab.store(:local, settings_key, `{"pace":"glance"}`)
  tab.click("I can’t find it")
  wait(1200ms)
  click_and_wait_for_moon(tab, "Try another at 20°")
  wait(4s)
  expect headline(tab) == tracing
  tab.reload()
  expect tab.attribute("Glance 3 s", "aria-pressed") == "true"
}

// Reads along the line under a star, and gives the places in the sky that have a name's ink.
fn ink_under(tab: BrowserTab, star: Point, width: Int) -> List<Point> {
  frame = frame_of(tab)
  (x, y) = frame.to_window(star)
  line = y + 10.0 + 36.0 * frame.scale
  var inked = List<Point>()
  for offset in -90..=90 {
    at = x + F64(offset)
    if not (0.0 <= at < F64(width)) { continue }
    if tab.color_at(canvas(), at, line) == (TestColor { r: 223, g: 227, b: 255, a: 255 }) {
      inked.push(frame.to_sky(at, line))
    }
  }

  inked
}

test "the stars' names show on the banks, or are left out where there's no room" {
  set_time_limit(120s)
  (width, height, has_room) = each((320, 568, false), (1280, 800, true))
  tab = open_game()
  tab.resize(width, height, pixel_ratio: 2.0)
  wait(1s)
  for star in [route.weaver_home, route.cowherd_home] {
    inked = ink_under(tab, star, width)
    expect inked.filter(place => -124 <= place.x <= 1524) == []
    expect if has_room { inked.size >= 5 } else { inked.is_empty() }
  }
}
