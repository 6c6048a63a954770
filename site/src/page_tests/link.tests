// Links to a night, a vigil or a look.
import test_tabs { BrowserTab }

import ../helpers/player {
  click_and_wait_for_moon, expect_look, move_on, open_game, open_phone, play_night, play_vigil,
  trace_through,
}
import ../helpers/runs { night_sky_after, vigil_sky_after }
import ../helpers/screen { chosen, headline, main_button, progress }
import ../helpers/words { go_on, holds, tracing, was_here }

with test_tabs

fn open_with_saved(look: Str, address: Str) -> BrowserTab {
  tab = open_phone(link: "/")
  tab.click(look)
  tab.visit(address)
  tab
}

test "a vigil's link sets the main button and the look, but not the saved choice" {
  set_time_limit(120s)
  tab = open_with_saved("Gaze 12 s", "/?vigil=7&look=3")
  expect chosen(tab) == ["Glance 3 s"]
  expect main_button(tab) == ["Keep a vigil"] and tab.is_focused("Keep a vigil")
  tab.click("Keep a vigil")
  expect_look(tab, 3s)
  trace_through(tab, vigil_sky_after("").path())
  expect headline(tab) == holds
  move_on(tab)
  expect_look(tab, 3s)
  tab.visit("/")
  expect chosen(tab) == ["Gaze 12 s"] and main_button(tab) == [go_on]
}

test "a vigil's dawn shares the look that was played, and what's begun next forgets the link" {
  set_time_limit(5m)
  tab = open_with_saved("Gaze 12 s", "/?vigil=7&look=3")
  _ = play_vigil(tab, "M".repeat(16))
  move_on(tab)
  expect chosen(tab) == ["Glance 3 s"]
  tab.click("Look 6 s")
  tab.click("Share these skies")
  expect tab.copied()?.ends_with("/?vigil=7&look=3") == true

  click_and_wait_for_moon(tab, "Keep a vigil")
  trace_through(tab, vigil_sky_after("").path())
  expect headline(tab) == was_here and tab.address() == "/"
  tab.reload()
  expect chosen(tab) == ["Look 6 s"] and main_button(tab) == [go_on]
  tab.click(go_on)
  expect progress(tab) == "25° 2 of 16"
}

test "any look can be picked over a link's, and is then saved" {
  (label, length) = each(("Glance 3 s", 3s), ("Look 6 s", 6s), ("Gaze 12 s", 12s))
  tab = open_with_saved("Look 6 s", "/?night=7&look=12")
  expect chosen(tab) == ["Gaze 12 s"] and main_button(tab) == ["Begin"]
  tab.click(label)
  expect chosen(tab) == [label]
  tab.click("Begin")
  expect_look(tab, length)
  tab.visit("/")
  expect chosen(tab) == [label]
}

test "a bad look is ignored, and the link's night still counts" {
  look = each("5", "gaze", "")
  tab = open_with_saved("Glance 3 s", "/?night=7&look={look}")
  expect chosen(tab) == ["Glance 3 s"]
  tab.click("Begin")
  expect_look(tab, 3s)
  trace_through(tab, night_sky_after("").path())
  expect headline(tab) == holds
}

test "a bad number is ignored, and the link's look still counts until the link is forgotten" {
  set_time_limit(120s)
  number = each("1000000", "-1", "magpie")
  tab = open_with_saved("Look 6 s", "/?vigil={number}&look=12")
  expect chosen(tab) == ["Gaze 12 s"] and main_button(tab) == ["Begin"] and tab.is_focused("Begin")
  _ = play_vigil(tab, "M")
  tab.click("Leave")
  expect chosen(tab) == ["Gaze 12 s"]
  tab.reload()
  expect chosen(tab) == ["Look 6 s"]
}

test "a vigil's number isn't a night's, and isn't used after that night's dawn" {
  set_time_limit(120s)
  tab = open_phone(link: "/?vigil=7")
  click_and_wait_for_moon(tab, "Begin")
  play_night(tab, "MMM")
  tab.click("Share these skies")
  expect tab.copied()?.contains("/?night=") == true and tab.copied()?.contains("=7&") == false
  click_and_wait_for_moon(tab, "Keep a vigil")
  trace_through(tab, vigil_sky_after("").path())
  expect headline(tab) == was_here and tab.address() == "/"
}

test "a link with a night that can't be read still gives a game" {
  tab = open_game()
  tab.visit(each("/?night=magpie", "/?night=-1", "/?night=99999999999999999999"))
  click_and_wait_for_moon(tab, "Begin")
  expect headline(tab) == tracing
}
