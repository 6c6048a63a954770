import test_tabs { BrowserTab, css, wait }

import ./geometry { Point }
import ./helpers/runs { night_sky_after }
import ./player {
  click_and_wait_for_moon, headline, lanterns, open_game, start_game, trace_through,
}

with test_tabs

test "muting is remembered, and a verdict still comes" {
  tab = start_game()
  tab.click("Mute")
  tab.reload()
  tab.click("Begin")
  wait(2s)
  tab.click("I can’t find it")
  expect headline(tab) == "Here it was."
  tab.click("Unmute")
  expect tab.is_visible("Mute")
}

test "the moon is full before the look, half gone halfway through, and new after it" {
  tab = open_game()
  tab.click("Begin")
  wait(400ms)
  expect tab.attribute(css(".moon path"), "d") == "M0 -10A10 10 0 0 0 0 10A10 10 0 0 0 0 -10"
  wait(4s)
  expect tab.bounding_box(css(".moon path")).width
    .is_near(tab.bounding_box(css(".moon circle")).width / 2.0, 3.0)
  wait(4s)
  expect tab.attribute(css(".moon path"), "d") == "M0 -10A10 10 0 0 0 0 10A10 10 0 0 1 0 -10"
}

test "on a phone, a second tap on Start over doesn't give up" {
  tab = open_game(390, 800)
  click_and_wait_for_moon(tab, "Begin")
  trace_through(tab, night_sky_after("").path()[..4])
  place = tab.bounding_box("Start over")
  tab.click("Start over")
  expect tab.bounding_box("Start over") == place and tab.is_disabled("Start over")
}

test "the page survives someone who presses everything" {
  set_time_limit(120s)
  tab = start_game()
  tab.run_random_steps(60)
}

test "a link with a night that can't be read still gives a game" {
  tab = open_game()
  tab.visit(each("/?night=magpie", "/?night=-1", "/?night=99999999999999999999"))
  click_and_wait_for_moon(tab, "Begin")
  expect headline(tab) == "Trace the bridge from bank to bank."
}

// The chord for the stars' meeting is still four seconds off. chimes.stet's claim does the
// listening.
test "muting cuts off the notes that are still to come, whichever tab it's done in" {
  tab = start_game()
  trace_through(tab, night_sky_after("").path())
  if each(true, false) {
    tab.click("Mute")
  } else {
    tab.store(:local, "magpie-bridge.settings", `{"is_muted":true}`)
  }

  wait(1s)
  expect tab.is_visible("Unmute")
}

fn buttons_fit(tab: BrowserTab, width: Int) -> Bool {
  tab.bounding_boxes(css("button, .looks")).all(box => 0.0 <= box.x <= F64(width) - box.width)
}

test "on every screen, the buttons fit across the window" {
  set_time_limit(120s)
  (width, height) = each((320, 568), (360, 640), (568, 320), (660, 375))
  tab = open_game(width, height)
  expect buttons_fit(tab, width)
  click_and_wait_for_moon(tab, "Begin")
  for _ in 0..3 {
    expect buttons_fit(tab, width)
    tab.click("I can’t find it")
    wait(1200ms)
    expect buttons_fit(tab, width)
    click_and_wait_for_moon(
      tab,
      if lanterns(tab) > 0 { "Try another at 20°" } else { "See the dawn" },
    )
  }

  expect buttons_fit(tab, width) and not tab.overflows_horizontally(css(".dawn"))
}

test "saying that the thread reaches across moves neither the sky nor the buttons" {
  (width, height) = each((320, 568), (660, 375))
  tab = open_game(width, height)
  click_and_wait_for_moon(tab, "Begin")
  trace_through(tab, [Point { x: 0, y: 400 }])
  places = tab.bounding_boxes(css("#stage, button"))
  trace_through(tab, [Point { x: 1400, y: 400 }])
  expect headline(tab) == "Your thread reaches both banks."
  expect tab.bounding_boxes(css("#stage, button")) == places
}
