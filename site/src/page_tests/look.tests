// When the flock shows, and for how long.
import test_tabs { css, wait }

import ../geometry { Point }
import ../helpers/player { open_game, start_game, trace_through }
import ../helpers/runs { night_sky_after }
import ../helpers/screen { colors_at, detail, headline }
import ../helpers/words { gone, tracing }

with test_tabs

test "the flock shows only during the look" {
  tab = open_game()
  birds = night_sky_after("").birds[..30].map(bird => bird.at)
  tab.click("Begin")
  wait(600ms)
  expect detail(tab) == "This bridge bends about 20° at every bird."
  empty_sky = colors_at(tab, birds)
  wait(6200ms)
  expect headline(tab) == tracing and colors_at(tab, birds) != empty_sky
  wait(1s)
  expect headline(tab) == gone and colors_at(tab, birds) == empty_sky
}

test "nothing that's pressed in the dark brings back the look" {
  tab = start_game()
  birds = night_sky_after("").birds[30..60].map(bird => bird.at)
  wait(6s)
  empty_sky = colors_at(tab, birds)
  trace_through(tab, [Point { x: -100, y: 0 }, Point { x: -100, y: 100 }])
  tab.click("Start over")
  tab.click("Mute")
  tab.resize(900, 700)
  wait(200ms)
  tab.resize(900, 620)
  for _ in 0..3 {
    wait(800ms)
    expect headline(tab) == gone and colors_at(tab, birds) == empty_sky
  }
}

test "the look waits while the tab is hidden" {
  tab = start_game()
  tab.hide()
  wait(1m)
  tab.show()
  wait(1s)
  expect headline(tab) == tracing
}

test "the moon is full before the look, half gone halfway through, and new after it" {
  tab = open_game()
  tab.click("Begin")
  wait(400ms)
  expect tab.attribute(css(".moon path"), "d") == "M0 -10A10 10 0 0 0 0 10A10 10 0 0 0 0 -10"
  wait(4s)
  expect tab.bounding_box(css(".moon path")).width
    .is_near(tab.bounding_box(css(".moon circle")).width / 2.0, 3.0)
  wait(4s)
  expect tab.attribute(css(".moon path"), "d") == "M0 -10A10 10 0 0 0 0 10A10 10 0 0 1 0 -10"
}

test "the chosen look is remembered, and sets how long the moon stays out" {
  tab = open_game()
  expect tab.attribute("Look 6 s", "aria-pressed") == "true"
  tab.click("Glance 3 s")
  tab.reload()
  expect tab.attribute("Look 6 s", "aria-pressed") == "false"
  tab.click("Begin")
  wait(3800ms)
  expect headline(tab) == tracing
  wait(1s)
  expect headline(tab) == gone
}
