// These finish vigils, mostly by giving up, and read the history back from the dawn.
import test_tabs { BrowserTab, css, open_blank_tab, wait }
import time

import ../helpers/player {
  click_and_wait_for_moon, move_on, open_game, open_phone, play_night, play_vigil,
}
import ../helpers/stored { bests_key, history_key, kept_numbers }
import ../helpers/words { not_kept }

with test_tabs

const misses = "MMMMMMMMMMMMMMMM"

fn open_vigil(number: Int) -> BrowserTab { open_phone(link: "/?vigil={number}") }

fn finish_vigil(tab: BrowserTab) {
  _ = play_vigil(tab, misses)
  move_on(tab)
}

fn readings(tab: BrowserTab) -> List<Text> { tab.texts(css(".history li b")) }

// Vigil 1 read "about 41°" on January 1, and so on.
fn history_of(count: Int, degrees: Int = 40) -> Text {
  entries = List.filled_by(count, i => {
    reading = "\{\"degrees\":{degrees + i + 1},\"wording\":\"about\"}"
    date = "2020-01-{(i + 1).zero_pad(2)}"
    "\{\"number\":{i + 1},\"pace\":\"look\",\"reading\":{reading},\"date\":\"{date}\"}"
  })

  "\{\"entries\":[{entries.join(",")}]}"
}

test "an eleventh vigil drops the first, each look has its own history, and leaving keeps nothing" {
  set_time_limit(10m)
  tab = open_vigil(11)
  tab.store(:local, history_key, history_of(10))
  finish_vigil(tab)
  expect readings(tab) == List.filled_by(9, i => "about {42 + i}°") + ["20° or less"]
  expect tab.texts(css(".history time"))[0] == "Jan 2, 2020"
  expect tab.texts(css(`.history [aria-current="true"] b`)) == ["20° or less"]
  expect not tab.is_visible(not_kept) and not tab.overflows_horizontally(css(".dawn"))

  tab.click("Glance 3 s")
  expect readings(tab).size == 10
  finish_vigil(tab)
  expect tab.texts(css("h2")) == ["Your vigils with a 3-second look"]
  expect readings(tab) == ["20° or less"]

  tab.reload()
  expect kept_numbers(tab, at: :look) == [2, 3, 4, 5, 6, 7, 8, 9, 10, 11]
  before = tab.stored(:local, history_key)
  _ = play_vigil(tab, misses[..15])
  tab.click("Leave")
  expect tab.stored(:local, history_key) == before
}

test "a vigil is kept at its sixteenth verdict, and not again at another look" {
  set_time_limit(5m)
  first = open_vigil(7)
  _ = play_vigil(first, misses)
  first.close()

  tab = open_phone(link: "/?vigil=7&look=12")
  expect kept_numbers(tab, at: :look) == [7]
  before = tab.stored(:local, history_key)
  finish_vigil(tab)
  expect tab.texts(css("h1")) == ["Your eye stops at 20° or less"] and tab.is_visible(not_kept)
  expect readings(tab) == [] and tab.is_visible("None has been kept yet.")
  expect tab.stored(:local, history_key) == before
}

test "vigils that are played at once in two tabs are both kept, unless they have one number" {
  set_time_limit(10m)
  (number, expected): (Int, List<Int>) = each((8, [7, 8]), (7, [7]))
  tabs = [open_vigil(7), open_vigil(number)]
  for tab in tabs { tab.click("Keep a vigil") }
  for _ in 0..16 {
    wait(1600ms)
    for tab in tabs { tab.click("I can’t find it") }
    wait(1200ms)
    for tab in tabs { tab.click(css(".prompt .primary")) }
  }

  expect kept_numbers(tabs[0], at: :look) == expected
  expect tabs.map(tab => readings(tab).size) == [expected.size; 2]
  expect tabs.map(tab => tab.is_visible(not_kept)) == [false, number == 7]
}

test "a history that's garbled or impossible counts as empty, and harms nothing else" {
  set_time_limit(5m)
  tab = open_vigil(7)
  tab.store(:local, bests_key, `{"bends":{"look":60}}`)
  tab.store(:local, history_key, each(`{"entries":[{"num`, history_of(1, degrees: 9998)))
  tab.reload()
  finish_vigil(tab)
  expect readings(tab) == ["20° or less"] and kept_numbers(tab, at: :look) == [7]
  expect tab.stored(:local, bests_key) == `{"bends":{"look":60}}`
}

// These two zones are 25 hours apart, so they never have the same date.
test "a vigil is dated by the player's own calendar" {
  set_time_limit(5m)
  var dates = List<time.Date>()
  for number, zone in ["Pacific/Pago_Pago", "Pacific/Kiritimati"] {
    tab = open_blank_tab()
    tab.resize(320, 568)
    tab.set_time_zone(zone)
    tab.visit("/?vigil={number}")
    finish_vigil(tab)
    written = tab.attribute(css(".history li:last-child time"), "datetime") else ""
    dates.push(time.Date.parse(written) else panic("it's a date"))
    tab.close()
  }

  expect dates[0] < dates[1]
}

test "a night leaves the history alone, even with a vigil's number" {
  set_time_limit(120s)
  tab = open_game()
  tab.store(:local, history_key, history_of(7))
  click_and_wait_for_moon(tab, "Begin")
  play_night(tab, "FMMM")
  expect tab.is_visible(css("#best")) and tab.stored(:local, history_key) == history_of(7)
}

test "a vigil is still read when the browser has no room to keep it" {
  set_time_limit(5m)
  tab = open_vigil(7)
  tab.set_storage_full(true)
  finish_vigil(tab)
  expect tab.texts(css("h1")) == ["Your eye stops at 20° or less"] and not tab.is_visible(not_kept)
  expect tab.is_visible("Your changes couldn't be saved on this device.")
}
