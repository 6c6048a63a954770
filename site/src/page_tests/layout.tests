// Where the buttons are. They show whole in any window that's at least 320 by 280, and keep their
// places while the player traces.
import random
import test_tabs { BrowserTab, css, wait }

import ../geometry { Point }
import ../helpers/player {
  click_and_wait_for_moon, move_on, open_game, open_phone, open_remembering, trace_through,
}
import ../helpers/runs { night_sky_after, vigil_sky_after }
import ../helpers/screen { canvas, detail, frame_of, headline, lanterns, shows_whole }
import ../helpers/stored { stored_vigil, vigil_key }
import ../helpers/words { across, go_on, gone, holds }

with test_tabs

test "on a phone that's on its side, a tapped bridge can be crossed without scrolling" {
  set_time_limit(120s)
  tab = open_game(640, 360, link: "/?night=7&look=3")
  click_and_wait_for_moon(tab, "Begin")
  frame = frame_of(tab)
  for bird in night_sky_after("").path() {
    (x, y) = frame.to_window(bird)
    tab.finger_down(canvas(), x, y)
    tab.finger_up()
  }

  tab.scroll_by(css(".prompt p"), 0.0, 100.0)
  expect tab.bounding_box(css("main")).y == 0.0
  expect tab.texts(css(".prompt button")) == ["Start over", "Cross here"]
  expect shows_whole(tab, ".prompt button", 640, 360)
  tab.tap("Cross here")
  expect headline(tab) == holds
  wait(1200ms)
  expect tab.texts(css(".prompt button")) == ["Show the flock", "On to 30°"]
  expect shows_whole(tab, ".prompt button", 640, 360)
}

// The smallest window, both sides of each size where the layout changes, and some at random.
fn sizes() -> List<(Int, Int)> {
  var found = List<(Int, Int)>(), rng = random.new(1)
  for width in [320, 352, 353, 639, 640, 641, 767, 768, 896, 897] {
    for height in [280, 480, 481] { found.push((width, height)) }
  }

  for _ in 0..12 { found.push((rng.between(320, 760), rng.between(280, 520))) }
  found
}

// A hidden tab has no frames, so the screen stays as it is while it's measured.
fn expect_to_fit_everywhere(tab: BrowserTab) {
  tab.hide()
  var misfits = List<(Int, Int)>()
  for (width, height) in sizes() {
    tab.resize(width, height)
    if not shows_whole(tab, "button, .prompt p > *", width, height) {
      misfits.push((width, height))
    }
  }

  expect misfits == []
  tab.resize(320, 568)
  tab.show()
  wait(200ms)
}

test "in every size of window, the title's buttons show whole" {
  set_time_limit(120s)
  tab = open_phone(link: "/?night=7")
  expect_to_fit_everywhere(tab)
  expect_to_fit_everywhere(open_remembering("M".repeat(15)))
}

test "in every size of window, the buttons and words under a sky show whole" {
  set_time_limit(10m)
  tab = open_phone(link: "/?night=7&vigil=7&look=3")
  click_and_wait_for_moon(tab, each("Begin", "Keep a vigil"))
  expect_to_fit_everywhere(tab)
  wait(3s)
  expect headline(tab) == gone
  expect_to_fit_everywhere(tab)
  for x in [0, 1400] { trace_through(tab, [Point { x, y: 400 }]) }
  expect headline(tab) == across
  expect_to_fit_everywhere(tab)
  tab.click("Cross here")
  wait(1s)
  expect_to_fit_everywhere(tab)

  // This verdict has the longest words, beside the widest buttons.
  move_on(tab)
  wait(2s)
  trace_through(tab, List.filled_by(24, i => Point { x: i * 60, y: 840 * (i % 2) }))
  wait(1s)
  expect detail(tab).ends_with("but strayed too far.")
  expect_to_fit_everywhere(tab)
}

test "in every size of window, a sky that's had its look, and its find, show their buttons whole" {
  set_time_limit(5m)
  tab = open_phone(link: "/?night=7")
  tab.store(:local, vigil_key, stored_vigil("", has_had_look: true))
  tab.click(go_on)
  wait(1200ms)
  expect_to_fit_everywhere(tab)
  trace_through(tab, vigil_sky_after("").path())
  wait(1s)
  expect headline(tab) == holds
  expect_to_fit_everywhere(tab)
}

test "on every screen, the buttons show whole, though the dawn may scroll down to them" {
  set_time_limit(120s)
  (width, height) = each((320, 568), (360, 640), (568, 320), (660, 375))
  buttons = "button, .looks"
  tab = open_game(width, height)
  expect shows_whole(tab, buttons, width, height)
  click_and_wait_for_moon(tab, "Begin")
  for _ in 0..3 {
    expect shows_whole(tab, buttons, width, height)
    tab.click("I can’t find it")
    wait(1200ms)
    expect shows_whole(tab, buttons, width, height)
    click_and_wait_for_moon(
      tab,
      if lanterns(tab) > 0 { "Try another at 20°" } else { "See the dawn" },
    )
  }

  expect shows_whole(tab, buttons, width, none) and not tab.overflows_horizontally(css(".dawn"))
}

test "the title still fits a small phone, either way up" {
  (width, height) = each((320, 568), (800, 360))
  tab = open_remembering("M".repeat(15), link: each("/", "/?night=7"))
  tab.resize(width, height)
  parts = [
    "h1", "#stage", ".go-on button", "#played", ".looks", ".looks + .buttons", "#about-vigil",
  ]
  expect shows_whole(tab, parts.join(", "), width, height)
  boxes = parts.map(part => tab.bounding_box(css(part)))
  expect boxes[1].height >= 120.0 and not tab.overflows_horizontally(css("html"))
  for i, box in boxes {
    for other in boxes[..i] {
      expect other.y + other.height <= box.y or other.x + other.width <= box.x
    }
  }
}

test "on a phone, a second tap on Start over doesn't give up" {
  tab = open_game(390, 800)
  click_and_wait_for_moon(tab, "Begin")
  trace_through(tab, night_sky_after("").path()[..4])
  place = tab.bounding_box("Start over")
  tab.click("Start over")
  expect tab.bounding_box("Start over") == place and tab.is_disabled("Start over")
}

test "saying that the thread reaches across moves neither the sky nor the buttons" {
  (width, height) = each((320, 568), (660, 375))
  tab = open_game(width, height)
  click_and_wait_for_moon(tab, "Begin")
  trace_through(tab, [Point { x: 0, y: 400 }])
  places = tab.bounding_boxes(css("#stage, button"))
  trace_through(tab, [Point { x: 1400, y: 400 }])
  expect headline(tab) == across
  expect tab.bounding_boxes(css("#stage, button")) == places
}
