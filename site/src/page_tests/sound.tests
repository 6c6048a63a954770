// Muting.
import test_tabs { wait }

import ../helpers/player { start_game, trace_through }
import ../helpers/runs { night_sky_after }
import ../helpers/screen { headline }
import ../helpers/stored { settings_key }

with test_tabs

test "muting is remembered, and a verdict still comes" {
  tab = start_game()
  tab.click("Mute")
  tab.reload()
  tab.click("Begin")
  wait(2s)
  tab.click("I can’t find it")
  expect headline(tab) == "Here it was."
  tab.click("Unmute")
  expect tab.is_visible("Mute")
}

// The chord for the stars' meeting is still four seconds off. chimes.stet's claim does the
// listening.
test "muting cuts off the notes that are still to come, whichever tab it's done in" {
  tab = start_game()
  trace_through(tab, night_sky_after("").path())
  if each(true, false) {
    tab.click("Mute")
  } else {
    tab.store(:local, settings_key, `{"is_muted":true}`)
  }

  wait(1s)
  expect tab.is_visible("Unmute")
}
