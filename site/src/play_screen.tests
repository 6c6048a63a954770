import test_tabs { css, wait }

import ./player { headline, open_game, start_game }

with test_tabs

test "muting is remembered, and a verdict still comes" {
  tab = start_game()
  tab.click("Mute")
  tab.reload()
  tab.click("Begin")
  wait(2s)
  tab.click("I can’t find it")
  expect headline(tab) == "Here it was."
  tab.click("Unmute")
  expect tab.is_visible("Mute")
}

test "the moon is full before the look, half gone halfway through, and new after it" {
  tab = open_game()
  tab.click("Begin")
  wait(400ms)
  expect tab.attribute(css(".moon path"), "d") == "M0 -10A10 10 0 0 0 0 10A10 10 0 0 0 0 -10"
  wait(4s)
  expect tab.bounding_box(css(".moon path")).width
    .is_near(tab.bounding_box(css(".moon circle")).width / 2.0, 3.0)
  wait(4s)
  expect tab.attribute(css(".moon path"), "d") == "M0 -10A10 10 0 0 0 0 10A10 10 0 0 1 0 -10"
}
