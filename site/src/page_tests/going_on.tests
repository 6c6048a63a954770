// These interrupt a vigil, and go on with it from the title.
import test_tabs { css, wait }

import ../helpers/player {
  click_and_wait_for_moon, expect_look, move_on, open_phone, open_remembering, play_night, play_on,
  play_vigil, trace_through,
}
import ../helpers/runs { vigil_sky_after }
import ../helpers/screen { chosen, headline, main_button, offered, progress }
import ../helpers/stored { bests_key, history_key, kept_numbers, stored_vigil, vigil_key }
import ../helpers/words { go_on, holds, not_kept, tracing }

with test_tabs

test "a vigil that's reloaded at its fifth verdict ends as an unbroken one does" {
  set_time_limit(10m)
  tab = open_phone(link: "/?vigil=7&look=3")
  _ = play_vigil(tab, "FFFMM")
  tab.reload()
  expect offered(tab) == "5 of 16 played" and main_button(tab) == [go_on] and tab.is_focused(go_on)
  tab.click(go_on)
  expect_look(tab, 3s)
  bars = play_on(tab, "FFFMM", "FMFFMMFMFMF")
  bends = [50, 55, 50, 55, 60, 55, 50, 55, 50, 55, 50]
  expect bars == List.filled_by(11, i => "{bends[i]}° {i + 6} of 16")

  move_on(tab)
  expect tab.texts(css("h1")) == ["Your eye stops at about 54°"]
  expect tab.texts(css("#summary")) == ["You found 9 of 16 bridges, with a 3-second look."]
  expect tab.texts(css(".history li b")) == ["about 54°"] and kept_numbers(tab) == [7]
  tab.click("Share these skies")
  expect tab.copied()?.ends_with("/?vigil=7&look=3") == true
}

test "a vigil outlasts its tab, and keeps its own look whichever is chosen" {
  set_time_limit(120s)
  first = open_phone()
  first.click("Gaze 12 s")
  _ = play_vigil(first, "MM")
  first.close()

  tab = open_phone()
  tab.click("Glance 3 s")
  tab.click(go_on)
  expect progress(tab) == "20° 3 of 16"
  expect_look(tab, 12s)
  tab.click("I can’t find it")
  move_on(tab)
  expect_look(tab, 12s)
  tab.reload()
  expect chosen(tab) == ["Glance 3 s"] and offered(tab) == "3 of 16 played"
}

test "a vigil is remembered as it begins, and a reload before a verdict deals the same sky" {
  set_time_limit(120s)
  tab = open_phone(link: "/?vigil=7")
  tab.click("Keep a vigil")
  for time in [0s, 2s, 8s] {
    wait(time)
    tab.reload()
    expect offered(tab) == "0 of 16 played"
    tab.click(go_on)
  }

  wait(2s)
  trace_through(tab, vigil_sky_after("").path())
  expect headline(tab) == holds and progress(tab) == "30° 1 of 16"
}

test "a night leaves the remembered vigil alone, and another vigil replaces it" {
  set_time_limit(5m)
  tab = open_remembering("FFFMM", link: "/?night=7")
  expect main_button(tab) == ["Begin"] and offered(tab) == "5 of 16 played"
  click_and_wait_for_moon(tab, "Begin")
  play_night(tab, "FMMM")
  expect tab.is_visible("Another night") and tab.stored(:local, vigil_key) == stored_vigil("FFFMM")
  tab.visit("/")
  expect offered(tab) == "5 of 16 played"

  tab.visit("/?vigil=8")
  expect main_button(tab) == ["Keep a vigil"] and offered(tab) == "5 of 16 played"
  _ = play_vigil(tab, "M")
  tab.reload()
  expect offered(tab) == "1 of 16 played"
  tab.click(go_on)
  expect progress(tab) == "25° 2 of 16"
}

// This records a limit that README.md states.
test "keeping a vigil at a night's dawn replaces the remembered one without asking" {
  set_time_limit(120s)
  tab = open_phone(link: "/?vigil=7&look=3")
  _ = play_vigil(tab, "MM")
  tab.visit("/?night=7")
  expect offered(tab) == "2 of 16 played"
  click_and_wait_for_moon(tab, "Begin")
  play_night(tab, "MMM")
  expect tab.is_visible("Another night") and not tab.is_visible(go_on)
  tab.click("Keep a vigil")
  tab.reload()
  expect offered(tab) == "0 of 16 played"
}

test "going on is the main button, unless there's a link to a night or to another vigil" {
  set_time_limit(120s)
  tab = open_remembering("F")
  for (link, button) in [
    ("", go_on), ("?look=12", go_on), ("?vigil=7&look=12", go_on), ("?vigil=1000000", go_on),
    ("?night=magpie", go_on), ("?night=7", "Begin"), ("?vigil=8", "Keep a vigil"),
    ("?night=7&vigil=7", "Keep a vigil"),
  ] {
    tab.visit("/{link}")
    expect main_button(tab) == [button] and tab.is_focused(button)
    expect offered(tab) == "1 of 16 played"
  }
}

test "a link changes nothing in the vigil that's gone on with" {
  tab = open_remembering("FFFMM", link: "/?vigil=8&look=12")
  tab.click(go_on)
  expect_look(tab, 3s)
  expect play_on(tab, "FFFMM", "F") == ["50° 6 of 16"]
  expect tab.stored(:local, vigil_key) == stored_vigil("FFFMMF", has_had_look: false)
}

test "keeping a vigil begins afresh, even on the remembered one's link" {
  tab = open_remembering("FFFMM", link: "/?vigil=7&look=3")
  expect play_vigil(tab, "M") == ["30° 1 of 16"]
  tab.reload()
  expect offered(tab) == "1 of 16 played"
}

test "a night isn't remembered" {
  tab = open_phone()
  click_and_wait_for_moon(tab, "Begin")
  tab.click("I can’t find it")
  move_on(tab)
  tab.reload()
  expect offered(tab) == "" and main_button(tab) == ["Begin"]
}

test "leaving forgets a vigil, even one that was gone on with" {
  set_time_limit(120s)
  tab = open_phone()
  _ = play_vigil(tab, "MM")
  if each(false, true) {
    tab.reload()
    tab.click(go_on)
  } else {
    move_on(tab)
  }

  expect play_on(tab, "MM", "M") == ["20° 3 of 16"]
  tab.click("Leave")
  expect offered(tab) == "" and main_button(tab) == ["Begin"]
  tab.reload()
  expect offered(tab) == "" and main_button(tab) == ["Begin"]
}

test "a reload at the sixteenth verdict finds the vigil forgotten, and in the history once" {
  set_time_limit(5m)
  tab = open_phone()
  _ = play_vigil(tab, "M".repeat(16))
  tab.reload()
  expect offered(tab) == "" and main_button(tab) == ["Begin"] and kept_numbers(tab).size == 1
}

test "finishing or leaving an earlier vigil in its own tab leaves the later one remembered" {
  set_time_limit(10m)
  (later, is_finished) = each((8, true), (7, true), (7, false))
  first = open_phone(link: "/?vigil=7")
  _ = play_vigil(first, "M")
  second = open_phone(link: "/?vigil={later}")
  _ = play_vigil(second, "MM")
  second.hide()
  if is_finished {
    move_on(first)
    _ = play_on(first, "M", "M".repeat(15))
    expect kept_numbers(first) == [7]
  } else {
    first.click("Leave")
    expect offered(first) == "2 of 16 played"
  }

  third = open_phone()
  expect offered(third) == "2 of 16 played"
  expect third.stored(:local, vigil_key)?.contains("\"number\":{later},") == true
  third.click(go_on)
  expect progress(third) == "20° 3 of 16"
}

test "two tabs can take turns at one vigil, which has each verdict once and is kept once" {
  set_time_limit(10m)
  tabs = [open_remembering("FFFMMFMFFMMF"), open_phone()]
  for tab in tabs { tab.click(go_on) }
  for i, bar in ["55° 13 of 16", "50° 14 of 16", "55° 15 of 16"] {
    (ahead, behind) = (tabs[i % 2], tabs[1 - i % 2])
    expect play_on(ahead, "FFFMMFMFFMMFMFM"[..12 + i], "MFM"[i..i + 1]) == [bar]
    wait(100ms)
    expect progress(ahead) == bar and offered(behind) == "{13 + i} of 16 played"
    behind.click(go_on)
  }

  // Both are now given the last sky, and the first to answer it is the one that's kept.
  move_on(tabs[0])
  _ = play_on(tabs[0], "FFFMMFMFFMMFMFM", "F")
  _ = play_on(tabs[1], "FFFMMFMFFMMFMFM", "M")
  move_on(tabs[1])
  expect tabs[1].texts(css(".history li b")) == ["about 54°"] and kept_numbers(tabs[1]) == [7]
  expect tabs[1].is_visible(not_kept)
  expect offered(open_phone()) == ""
}

test "a night isn't disturbed when the vigil that this tab left behind is played in another" {
  tab = open_remembering("M")
  tab.click(go_on)
  tab.store(:local, vigil_key, stored_vigil("MF"))
  wait(100ms)
  click_and_wait_for_moon(tab, "Begin")
  tab.store(:local, vigil_key, stored_vigil("MFF"))
  wait(100ms)
  expect headline(tab) == tracing
}

test "a remembered vigil that's garbled or impossible counts as none, and harms nothing else" {
  set_time_limit(120s)
  bests = `{"bends":{"look":60}}`
  history = `{"entries":[{"number":1,"pace":"look","reading":{"degrees":54,"wording":"about"},"date":"2020-01-01"}]}`
  tab = open_phone()
  tab.store(:local, bests_key, bests)
  tab.store(:local, history_key, history)
  bad: Text = each(stored_vigil("FM")[..40], stored_vigil("M".repeat(each(16, 17))))
  tab.store(:local, vigil_key, bad)
  tab.reload()
  expect offered(tab) == "" and main_button(tab) == ["Begin"]

  _ = play_vigil(tab, "M")
  tab.reload()
  expect offered(tab) == "1 of 16 played" and kept_numbers(tab) == [1]
  expect tab.stored(:local, bests_key) == bests
  expect tab.stored(:local, history_key) == history
}

test "a vigil that can't be saved says so, covers no button, and is saved whole once there's room" {
  set_time_limit(120s)
  tab = open_phone(link: "/?vigil=7")
  tab.set_storage_full(true)
  expect play_vigil(tab, "FM") == ["30° 1 of 16 not saved", "40° 2 of 16 not saved"]
  expect not tab.is_visible("Dismiss")
  tab.set_storage_full(false)
  move_on(tab)
  _ = play_on(tab, "FM", "M")
  expect progress(tab) == "35° 3 of 16"
  tab.reload()
  expect offered(tab) == "3 of 16 played"
}
