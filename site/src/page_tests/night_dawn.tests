// A night's dawn, and the bests that it shows.
import test_tabs { css, wait }

import ../helpers/player { click_and_wait_for_moon, open_game, play_night, start_game }
import ../helpers/runs { night_sky_after }
import ../helpers/screen { chosen, detail, lanterns }
import ../helpers/stored { bests_key, settings_key }

with test_tabs

test "the dawn shows each bridge of the night, and where the eye stopped" {
  set_time_limit(120s)
  tab = start_game()
  verdicts = "FMFMM"
  play_night(tab, verdicts)
  expect tab.texts(css("h1")) == ["Your eye joined bends up to 30°"]
  expect tab.texts(css("#summary")) == ["You found 2 of 5 bridges, and lost the thread at 40°."]
  expect tab.texts(css("#best")) == ["Your best with a 6-second look is 30°."]
  expect tab.texts(css("li"))
    == ["20° found", "30° missed", "30° found", "40° missed", "40° missed"]
  third = night_sky_after(verdicts[..2]).path().map(at => "{at.x},{at.y}").join(" ")
  expect tab.attribute(css("li:nth-child(3) polyline"), "points") == third

  tab.resize(360, 640)
  expect not tab.overflows_horizontally(css(".dawn"))
}

test "seven bridges in a row is a perfect night" {
  set_time_limit(5m)
  tab = start_game()
  play_night(tab, "FFFFFFF")
  expect tab.texts(css("h1")) == ["Your eye joined every bend"]
  expect tab.texts(css("#summary")) == ["You found 7 of 7 bridges, right up to 80°."]
}

test "a night with no finds gets a hint, can be shared, and leads to a fresh one" {
  set_time_limit(120s)
  tab = start_game()
  play_night(tab, "MMM")
  expect tab.texts(css("h1")) == ["The stars didn’t meet tonight"] and tab.count(css("#best")) == 0
  expect tab.has_text(css("#summary"), "A longer look helps too.")
  tab.click("Share these skies")
  expect tab.copied()?.ends_with("/?night=7&look=6") == true

  tab.click("Another night")
  wait(400ms)
  expect detail(tab) == "This bridge bends about 20° at every bird." and lanterns(tab) == 3
  expect tab.address() == "/"
}

test "a worse night leaves the best alone, and each look has its own" {
  set_time_limit(120s)
  (look, expected) = each(
    ("Look 6 s", "Your best with a 6-second look is 60°."),
    ("Gaze 12 s", "Your best with a 12-second look is 20°."),
  )
  tab = open_game()
  tab.store(:local, bests_key, `{"bends":{"look":60}}`)
  tab.click(look)
  click_and_wait_for_moon(tab, "Begin")
  play_night(tab, "FMMM")
  expect tab.texts(css("#best")) == [expected]
}

test "a night that reaches 80 degrees joins every bend, even with two misses on the way" {
  set_time_limit(5m)
  tab = open_game(link: "/?night=7&look=3")
  click_and_wait_for_moon(tab, "Begin")
  play_night(tab, "MFFFFFFMF")
  expect tab.texts(css("h1")) == ["Your eye joined every bend"]
  expect tab.texts(css("#summary")) == ["You found 7 of 9 bridges, right up to 80°."]
  expect tab.texts(css("#best")) == ["Your best with a 3-second look is 80°."]
}

test "settings and bests that are garbled count as none" {
  set_time_limit(120s)
  tab = open_game(link: "/")
  tab.store(:local, settings_key, `{"pa`)
  tab.store(:local, bests_key, `{"pa`)
  tab.visit("/?night=7")
  expect chosen(tab) == ["Look 6 s"]
  click_and_wait_for_moon(tab, "Begin")
  expect tab.is_visible("Mute")
  play_night(tab, "FMMM")
  expect tab.texts(css("#summary")) == ["You found 1 of 4 bridges, and lost the thread at 30°."]
  expect tab.texts(css("#best")) == ["Your best with a 6-second look is 20°."]
}
