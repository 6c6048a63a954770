import test_tabs { wait }

import ./player { click_and_wait_for_moon, headline, lanterns, open_game, sky_after, trace_through }

with test_tabs

test "the chosen pace is remembered, and sets the length of the look" {
  tab = open_game()
  expect tab.attribute("Look 6 s", "aria-pressed") == "true"
  tab.click("Glance 3 s")
  tab.reload()
  expect tab.attribute("Look 6 s", "aria-pressed") == "false"
  tab.click("Begin")
  wait(3800ms)
  expect headline(tab) == "Trace the bridge from bank to bank."
  wait(1s)
  expect headline(tab) == "The moon has gone."
}

test "drawing over the demo doesn't touch the game" {
  tab = open_game()
  wait(400ms)
  trace_through(tab, sky_after([]).path()[..3])
  click_and_wait_for_moon(tab, "Begin")
  expect tab.is_visible("I can’t find it") and lanterns(tab) == 3
}

test "a night keeps its pace when another tab changes the setting" {
  tab = open_game()
  click_and_wait_for_moon(tab, "Begin")
  tab.store(:local, "magpie-bridge.settings", `{"pace":"glance"}`)
  tab.click("I can’t find it")
  wait(1200ms)
  click_and_wait_for_moon(tab, "Try another at 20°")
  wait(4s)
  expect headline(tab) == "Trace the bridge from bank to bank."
  tab.reload()
  expect tab.attribute("Glance 3 s", "aria-pressed") == "true"
}
