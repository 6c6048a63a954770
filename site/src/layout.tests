// In any window that's at least 320 by 280, the buttons under the sky show whole.
import random
import test_tabs { BrowserTab, css, wait }

import ./geometry { Point }
import ./going_on { key, offer, open_remembering, stored_vigil }
import ./helpers/runs { night_sky_after, vigil_sky_after }
import ./player {
  canvas, click_and_wait_for_moon, detail, frame_of, go_on, headline, open_game, trace_through,
}

with test_tabs

// Whether each match is wholly inside the window.
fn shows_whole(tab: BrowserTab, selector: Str, width: Int, height: Int) -> Bool {
  tab.bounding_boxes(css(selector)).all(box => {
    0.0 <= box.x <= F64(width) - box.width and 0.0 <= box.y <= F64(height) - box.height
  })
}

test "on a phone that's on its side, a tapped bridge can be crossed without scrolling" {
  set_time_limit(120s)
  tab = open_game(640, 360, link: "/?night=7&look=3")
  click_and_wait_for_moon(tab, "Begin")
  frame = frame_of(tab)
  for bird in night_sky_after("").path() {
    (x, y) = frame.to_window(bird)
    tab.finger_down(canvas(), x, y)
    tab.finger_up()
  }

  tab.scroll_by(css(".prompt p"), 0.0, 100.0)
  expect tab.bounding_box(css("main")).y == 0.0
  expect tab.texts(css(".prompt button")) == ["Start over", "Cross here"]
  expect shows_whole(tab, ".prompt button", 640, 360)
  tab.tap("Cross here")
  expect headline(tab) == "The bridge holds, and the stars meet."
  wait(1200ms)
  expect tab.texts(css(".prompt button")) == ["Show the flock", "On to 30°"]
  expect shows_whole(tab, ".prompt button", 640, 360)
}

// The smallest window, both sides of each size where the layout changes, and some at random.
fn sizes() -> List<(Int, Int)> {
  var found = List<(Int, Int)>(), rng = random.new(1)
  for width in [320, 352, 353, 639, 640, 641, 767, 768, 896, 897] {
    for height in [280, 480, 481] { found.push((width, height)) }
  }

  for _ in 0..12 { found.push((rng.between(320, 760), rng.between(280, 520))) }
  found
}

// A hidden tab has no frames, so the screen stays as it is while it's measured.
fn expect_to_fit_everywhere(tab: BrowserTab) {
  tab.hide()
  var misfits = List<(Int, Int)>()
  for (width, height) in sizes() {
    tab.resize(width, height)
    if not shows_whole(tab, "button, .prompt p > *", width, height) {
      misfits.push((width, height))
    }
  }

  expect misfits == []
  tab.resize(320, 568)
  tab.show()
  wait(200ms)
}

test "in every size of window, the title's buttons show whole" {
  set_time_limit(120s)
  tab = open_game(320, 568)
  expect_to_fit_everywhere(tab)
  expect_to_fit_everywhere(open_remembering("M".repeat(15)))
}

test "in every size of window, the buttons and words under a sky show whole" {
  set_time_limit(10m)
  tab = open_game(320, 568, link: "/?night=7&vigil=7&look=3")
  click_and_wait_for_moon(tab, each("Begin", "Keep a vigil"))
  expect_to_fit_everywhere(tab)
  wait(3s)
  expect headline(tab) == "The moon has gone."
  expect_to_fit_everywhere(tab)
  for x in [0, 1400] { trace_through(tab, [Point { x, y: 400 }]) }
  expect headline(tab) == "Your thread reaches both banks."
  expect_to_fit_everywhere(tab)
  tab.click("Cross here")
  wait(1s)
  expect_to_fit_everywhere(tab)

  // This verdict has the longest words, beside the widest buttons.
  go_on(tab)
  wait(2s)
  trace_through(tab, List.filled_by(24, i => Point { x: i * 60, y: 840 * (i % 2) }))
  wait(1s)
  expect detail(tab).ends_with("but strayed too far.")
  expect_to_fit_everywhere(tab)
}

test "in every size of window, a sky that's had its look, and its find, show their buttons whole" {
  set_time_limit(5m)
  tab = open_game(320, 568)
  tab.store(:local, key, stored_vigil("", has_had_look: true))
  tab.click(offer)
  wait(1200ms)
  expect_to_fit_everywhere(tab)
  trace_through(tab, vigil_sky_after("").path())
  wait(1s)
  expect headline(tab) == "The bridge holds, and the stars meet."
  expect_to_fit_everywhere(tab)
}
