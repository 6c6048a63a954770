import test_tabs { BrowserTab, css, wait }

import ../geometry { Point }
import ../helpers/player { click_and_wait_for_moon, open_game, start_game, trace_through }
import ../helpers/runs { night_sky_after }
import ../helpers/screen { headline, lanterns, shows_whole }
import ../helpers/stored { settings_key }
import ../helpers/words { across, tracing }

with test_tabs

test "muting is remembered, and a verdict still comes" {
  tab = start_game()
  tab.click("Mute")
  tab.reload()
  tab.click("Begin")
  wait(2s)
  tab.click("I can’t find it")
  expect headline(tab) == "Here it was."
  tab.click("Unmute")
  expect tab.is_visible("Mute")
}

test "the moon is full before the look, half gone halfway through, and new after it" {
  tab = open_game()
  tab.click("Begin")
  wait(400ms)
  expect tab.attribute(css(".moon path"), "d") == "M0 -10A10 10 0 0 0 0 10A10 10 0 0 0 0 -10"
  wait(4s)
  expect tab.bounding_box(css(".moon path")).width
    .is_near(tab.bounding_box(css(".moon circle")).width / 2.0, 3.0)
  wait(4s)
  expect tab.attribute(css(".moon path"), "d") == "M0 -10A10 10 0 0 0 0 10A10 10 0 0 1 0 -10"
}

test "on a phone, a second tap on Start over doesn't give up" {
  tab = open_game(390, 800)
  click_and_wait_for_moon(tab, "Begin")
  trace_through(tab, night_sky_after("").path()[..4])
  place = tab.bounding_box("Start over")
  tab.click("Start over")
  expect tab.bounding_box("Start over") == place and tab.is_disabled("Start over")
}

test "the page survives someone who presses everything" {
  set_time_limit(120s)
  tab = start_game()
  tab.run_random_steps(60)
}

test "a link with a night that can't be read still gives a game" {
  tab = open_game()
  tab.visit(each("/?night=magpie", "/?night=-1", "/?night=99999999999999999999"))
  click_and_wait_for_moon(tab, "Begin")
  expect headline(tab) == tracing
}

// The chord for the stars' meeting is still four seconds off. chimes.stet's claim does the
// listening.
test "muting cuts off the notes that are still to come, whichever tab it's done in" {
  tab = start_game()
  trace_through(tab, night_sky_after("").path())
  if each(true, false) {
    tab.click("Mute")
  } else {
    tab.store(:local, settings_key, `{"is_muted":true}`)
  }

  wait(1s)
  expect tab.is_visible("Unmute")
}

test "on every screen, the buttons show whole, though the dawn may scroll down to them" {
  set_time_limit(120s)
  (width, height) = each((320, 568), (360, 640), (568, 320), (660, 375))
  buttons = "button, .looks"
  tab = open_game(width, height)
  expect shows_whole(tab, buttons, width, height)
  click_and_wait_for_moon(tab, "Begin")
  for _ in 0..3 {
    expect shows_whole(tab, buttons, width, height)
    tab.click("I can’t find it")
    wait(1200ms)
    expect shows_whole(tab, buttons, width, height)
    click_and_wait_for_moon(
      tab,
      if lanterns(tab) > 0 { "Try another at 20°" } else { "See the dawn" },
    )
  }

  expect shows_whole(tab, buttons, width, none) and not tab.overflows_horizontally(css(".dawn"))
}

test "saying that the thread reaches across moves neither the sky nor the buttons" {
  (width, height) = each((320, 568), (660, 375))
  tab = open_game(width, height)
  click_and_wait_for_moon(tab, "Begin")
  trace_through(tab, [Point { x: 0, y: 400 }])
  places = tab.bounding_boxes(css("#stage, button"))
  trace_through(tab, [Point { x: 1400, y: 400 }])
  expect headline(tab) == across
  expect tab.bounding_boxes(css("#stage, button")) == places
}
