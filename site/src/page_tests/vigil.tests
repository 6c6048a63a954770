// A vigil, from the title to the dawn.
import test_tabs { css, wait }

import ../helpers/player {
  click_and_wait_for_moon, move_on, open_game, open_phone, play_night, play_vigil, trace_through,
}
import ../helpers/runs { vigil_sky_after }
import ../helpers/screen { colors_at, detail, headline, main_button, progress }
import ../helpers/stored { bests_key, settings_key }
import ../helpers/words { holds, tracing, was_here }

with test_tabs

test "giving up sixteen times plays a whole vigil, which can't be left at the last verdict" {
  set_time_limit(5m)
  tab = open_phone(link: "/?night=7")
  bars = play_vigil(tab, "M".repeat(16))
  expect bars == ["30° 1 of 16", "25° 2 of 16"] + List.filled_by(14, i => "20° {i + 3} of 16")
  expect detail(tab) == "That counts as a miss." and tab.count(css(".lantern")) == 0
  wait(1s)
  expect progress(tab) == "20° 16 of 16" and not tab.is_visible("Leave")
  tab.click("See the dawn")
  expect tab.texts(css("h1")) == ["Your eye stops at 20° or less"]
  expect tab.texts(css("#summary")) == ["You found 0 of 16 bridges, with a 6-second look."]
}

test "a perfect vigil reads 80 degrees or beyond, and saves no best" {
  set_time_limit(10m)
  tab = open_phone(link: "/?vigil=7")
  bends = play_vigil(tab, "F".repeat(16)).filter_map(bar => bar.first_bytes(2).to_int())
  expect bends == [30, 40, 50, 60, 70] + List.filled(11, 80)
  move_on(tab)
  expect tab.texts(css("h1")) == ["Your eye stops at 80° or beyond"]
  expect tab.stored(:local, bests_key) is none
}

test "a vigil can be left after a verdict, and the next has other skies" {
  set_time_limit(120s)
  tab = open_game(link: "/?vigil=7")
  click_and_wait_for_moon(tab, "Keep a vigil")
  expect not tab.is_visible("Leave")
  trace_through(tab, vigil_sky_after("").path())
  expect headline(tab) == holds and progress(tab) == "30° 1 of 16"
  wait(1s)
  expect tab.is_visible("On to 40°")
  tab.click("Leave")
  expect tab.is_focused("Begin") and tab.address() == "/"

  click_and_wait_for_moon(tab, "Keep a vigil")
  trace_through(tab, vigil_sky_after("").path())
  expect headline(tab) == was_here and progress(tab) == "30° 1 of 16"
}

test "a vigil keeps its look when another tab changes the setting" {
  tab = open_game()
  _ = play_vigil(tab, "M")
  tab.store(:local, settings_key, `{"pace":"glance"}`)
  move_on(tab)
  wait(6s)
  expect headline(tab) == tracing
}

test "the title and a night's dawn offer a vigil, and say what it is" {
  set_time_limit(120s)
  note = "A vigil is sixteen skies, to find where your eye really stops."
  tab = open_phone(link: "/?night=7")
  expect tab.is_visible(note)
  click_and_wait_for_moon(tab, "Begin")
  tab.click("I can’t find it")
  expect not tab.is_visible("Leave")
  move_on(tab)
  wait(2s)
  play_night(tab, "MM")
  expect tab.is_visible(note)
  tab.click("Keep a vigil")
  expect progress(tab) == "30° 1 of 16" and tab.address() == "/"
}

test "misses lead down to 20 degrees, and the flock can be shown and hidden after one" {
  set_time_limit(120s)
  tab = open_game(link: "/?vigil=7&look=3")
  tab.click("Keep a vigil")
  for i, onward in ["On to 25°", "On to 20°", "Try another at 20°"] {
    if i > 0 { move_on(tab) }
    wait(1600ms)
    tab.click("I can’t find it")
    wait(1s)
    expect main_button(tab) == [onward]
  }

  // These spots are on the river, just beside some birds that aren't the bridge's.
  sky = vigil_sky_after("MM")
  river = sky.birds[sky.span..][..10].map(bird => bird.at.moved(25.0, F64(bird.heading) + 70.0))
  wait(5s)
  expect colors_at(tab, river).all(color => color.g < 110)
  tab.click("Show the flock")
  wait(200ms)
  expect colors_at(tab, river).all(color => color.g > 140)
  tab.click("Hide the flock")
  wait(200ms)
  expect colors_at(tab, river).all(color => color.g < 110) and tab.is_visible("Show the flock")
}
