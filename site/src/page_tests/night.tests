// A night, from one sky to the next, with its bends and its lanterns.
import test_tabs { css, role, wait }

import ../geometry { Point }
import ../helpers/player { click_and_wait_for_moon, open_game, start_game, trace_through }
import ../helpers/runs { night_sky_after }
import ../helpers/screen { colors_at, detail, headline, lanterns }
import ../helpers/stored { settings_key }
import ../helpers/words { holds, tracing }

with test_tabs

test "tracing the bridge leads on to a sharper one" {
  tab = start_game()
  path = night_sky_after("").path()
  trace_through(tab, path)
  expect headline(tab) == holds
  expect detail(tab) == "You followed {path.size} of its {path.size} birds."
  wait(1s)
  click_and_wait_for_moon(tab, "On to 30°")
  expect tab.texts(css(".bends .found")) == ["20°"]
  expect tab.texts(css(".bends [aria-current]")) == ["30°"]

  // This one is traced backward, and from memory.
  wait(7s)
  trace_through(tab, night_sky_after("F").path().reversed())
  expect headline(tab) == holds and lanterns(tab) == 3
}

test "a wrong line costs a lantern, and the same bend is tried again" {
  tab = start_game()
  trace_through(tab, [Point { x: 0, y: 400 }, Point { x: 1400, y: 400 }])
  expect detail(tab).ends_with("which is too few.") and lanterns(tab) == 2
  expect tab.is_visible(role(:img, "2 lanterns left"))

  // The thread stays, to be compared with the bridge.
  wait(3s)
  expect colors_at(tab, [Point { x: 0, y: 400 }]).all(color => color.r > 220 and color.g < 90)
  click_and_wait_for_moon(tab, "Try another at 20°")
  trace_through(tab, night_sky_after("M").path())
  expect headline(tab) == holds
}

test "giving up twice in a hurry costs one lantern, and doesn't skip the answer" {
  tab = start_game()
  tab.double_click("I can’t find it")
  expect headline(tab) == "Here it was." and lanterns(tab) == 2
}

test "a night keeps its look when another tab changes the setting" {
  tab = open_game()
  click_and_wait_for_moon(tab, "Begin")
  tab.store(:local, settings_key, `{"pace":"glance"}`)
  tab.click("I can’t find it")
  wait(1200ms)
  click_and_wait_for_moon(tab, "Try another at 20°")
  wait(4s)
  expect headline(tab) == tracing
  tab.reload()
  expect tab.attribute("Glance 3 s", "aria-pressed") == "true"
}

test "the page survives someone who presses everything" {
  set_time_limit(120s)
  tab = start_game()
  tab.run_random_steps(60)
}
