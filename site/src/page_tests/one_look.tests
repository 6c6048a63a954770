// However a vigil is gone on with, each of its skies has one look.
import random
import test_tabs { BrowserTab, becomes_true, css, wait }

import ../helpers/player {
  expect_look, move_on, open_game, open_phone, open_remembering, play_on, trace_through,
}
import ../helpers/runs { vigil_sky_after }
import ../helpers/screen { canvas, colors_at, detail, headline, offered, progress }
import ../helpers/stored { kept_numbers, stored_vigil, vigil_key }
import ../helpers/words { go_on, gone, holds, tracing }

with test_tabs

const spent = "You’ve had your look at this sky."

// Watches for longer than the wait for the moon, to see that no bird and no moonlight shows.
fn expect_no_look(tab: BrowserTab, verdicts: Str) {
  birds = vigil_sky_after(verdicts).birds[..8].map(bird => bird.at)
  wait(250ms)
  empty_sky = colors_at(tab, birds)
  expect empty_sky.all(color => color.b >= 50) and empty_sky.count(color => color.g > 140) <= 1
  for _ in 0..4 {
    expect (headline(tab), detail(tab)) == (gone, spent) and colors_at(tab, birds) == empty_sky
    wait(500ms)
  }
}

test "after its look a sky comes back only in the dark, where it can still be found" {
  set_time_limit(120s)
  tab = open_phone(link: "/?vigil=7&look=3")
  tab.click("Keep a vigil")
  expect_look(tab, 3s)
  expect detail(tab) == "Finish from memory. There’s no hurry now."
  for _ in 0..2 {
    tab.reload()
    expect offered(tab) == "0 of 16 played"
    tab.click(go_on)
    expect progress(tab) == "30° 1 of 16"
    expect_no_look(tab, "")
  }

  trace_through(tab, vigil_sky_after("").path())
  expect headline(tab) == holds
  move_on(tab)
  expect progress(tab) == "40° 2 of 16"
  expect_look(tab, 3s)
}

test "a reload before the moon keeps the whole look, and one during the look loses the rest" {
  set_time_limit(120s)
  first = open_phone(link: "/?vigil=7&look=12")
  first.click("Keep a vigil")
  wait(800ms)
  expect headline(first) == "The magpies are gathering…"
  first.reload()
  first.click(go_on)
  expect_look(first, 12s)
  first.click("I can’t find it")
  first.reload()
  first.click(go_on)
  wait(3200ms)
  expect (progress(first), headline(first)) == ("25° 2 of 16", tracing)
  first.close()

  tab = open_phone()
  tab.click(go_on)
  expect progress(tab) == "25° 2 of 16"
  expect_no_look(tab, "M")
}

test "a tab that was waiting for the moon gets no look once another tab has had it" {
  set_time_limit(120s)
  first = open_phone(link: "/?vigil=7&look=3")
  first.click("Keep a vigil")
  wait(600ms)
  first.hide()
  second = open_phone()
  second.click(go_on)
  expect_look(second, 3s)
  first.show()
  expect_no_look(first, "")
  first.click("I can’t find it")
  wait(100ms)
  expect offered(second) == "1 of 16 played"
}

test "a vigil that was remembered before looks were keeps its next look, and ends as it would have" {
  set_time_limit(10m)
  tab = open_remembering("FFFMM")
  tab.click(go_on)
  expect progress(tab) == "50° 6 of 16"
  expect_look(tab, 3s)
  tab.reload()
  tab.click(go_on)
  expect_no_look(tab, "FFFMM")
  tab.set_frame_rate(4)
  _ = play_on(tab, "FFFMM", "FMFFMMFMFMF")
  move_on(tab)
  expect tab.texts(css("h1")) == ["Your eye stops at about 54°"]
  expect tab.texts(css("#summary")) == ["You found 9 of 16 bridges, with a 3-second look."]
  expect tab.texts(css(".history li b")) == ["about 54°"] and kept_numbers(tab) == [7]
}

test "a tab that missed the news is still refused when its moon is due" {
  tab = open_remembering("F")
  tab.click(go_on)
  tab.store(:local, vigil_key, stored_vigil("F", has_had_look: true), is_heard: false)
  expect not becomes_true(2s, () => headline(tab) == tracing)
  expect_no_look(tab, "F")
}

test "a look that another tab took stays taken when the vigil is then finished or replaced" {
  set_time_limit(120s)
  is_finished = each(true, false)
  first = open_remembering("M".repeat(14))
  first.click(go_on)
  _ = play_on(first, "M".repeat(14), "M")
  second = open_phone()
  second.click(go_on)
  expect_look(second, 3s)
  if is_finished {
    second.click("I can’t find it")
  } else {
    second.reload()
    second.click("Keep a vigil")
  }

  move_on(first)
  expect_no_look(first, "M".repeat(15))
}

test "a vigil that's no longer remembered has its looks, and takes none from the one that is" {
  set_time_limit(120s)
  first = open_phone(link: "/?vigil=7&look=3")
  first.click("Keep a vigil")
  second = open_phone(link: "/?vigil=7&look=3")
  second.click("Keep a vigil")
  second.hide()
  expect_look(first, 3s)
  second.show()
  expect_look(second, 3s)

  // Beginning afresh brings a new look at the very same sky.
  second.reload()
  second.click("Keep a vigil")
  expect_look(second, 3s)
}

test "a look that can't be stored is still given, and so is another after a reload" {
  set_time_limit(120s)
  tab = open_remembering("F")
  tab.set_storage_full(true)
  for _ in 0..2 {
    tab.click(go_on)
    expect_look(tab, 3s)
    expect progress(tab) == "40° 2 of 16 not saved"
    tab.reload()
  }
}

test "a double click that leads to a dark sky lays no thread, and can't give up" {
  tab = open_game(link: "/")
  tab.store(:local, vigil_key, stored_vigil("F", has_had_look: true))
  tab.double_click(go_on)
  wait(700ms)
  expect detail(tab) == spent and tab.count(css(".prompt button")) == 0
  wait(500ms)
  expect tab.is_visible("I can’t find it") and tab.is_focused(canvas())
}

// A tab, and which loading of a page it has. No two loadings have the same number.
data Seat { tab: BrowserTab, loading: Int, is_hidden: Bool = false }

// Notes where each sky is moonlit, by its bar. Returns how many tabs have been refused a look.
fn watch(seats: [Seat], edit looks: Map<Text, Int>) -> Int {
  var sights = List<(Int, List<Text>)>()
  for seat in seats.filter(seat => not seat.is_hidden) {
    sights.push((seat.loading, seat.tab.texts(css(".progress, .prompt strong, .prompt span"))))
  }

  // No sky has a second look.
  for (loading, texts) in sights {
    [sky, words, _] = texts else continue
    if words == tracing { expect looks.get_or_insert(sky, loading) == loading }
  }

  // No sky is dark before it's had one.
  for (loading, texts) in sights {
    [sky, words, line] = texts else continue
    if words == gone {
      expect looks.has(sky) and (line == spent) == (looks.get(sky) != loading)
    }
  }

  sights.count(((_, texts)) => texts.has(spent))
}

test "whatever two tabs do, a sky is moonlit in just one loading of the page before it's dark" {
  set_time_limit(10m)
  var rng = random.new(each(1, 2, 3))
  var seats = [
    Seat { tab: open_remembering(""), loading: -1 },
    Seat { tab: open_phone(), loading: -2 },
  ]
  var looks = Map<Text, Int>(), frames_refused = 0
  for step in 0..50 {
    edit seat = seats[rng.below(2)]
    if seat.is_hidden {
      seat.tab.show()
      seat.is_hidden = false
    } else if seat.tab.is_visible(css(".primary")) {
      seat.tab.click(css(".primary"))
    } else if rng.chance(0.3) {
      seat.tab.reload()
      seat.loading = step
    } else if rng.chance(0.4) {
      seat.tab.hide()
      seat.is_hidden = true
    } else if rng.chance(0.6) and seat.tab.is_visible("I can’t find it") {
      seat.tab.click("I can’t find it")
    }

    for _ in 0..rng.between(1, 6) {
      wait(200ms)
      frames_refused += watch(seats, edit looks)
    }
  }

  expect looks.size >= 3 and frames_refused >= 10
}
