// Plays the page as a person would. To find a bridge, these take it to be night 7 or vigil 7.
import test_tabs { BrowserTab, css, open_blank_tab, wait }

import ../geometry { Point }
import ./runs { finds_in, night_sky_after, vigil_sky_after }
import ./screen { canvas, frame_of, headline, progress }
import ./stored { stored_vigil, vigil_key }
import ./words { gone, tracing }

pub fn open_game(width: Int = 900, height: Int = 620, link: Str = "/?night=7") -> BrowserTab {
  tab = open_blank_tab()
  tab.resize(width, height)
  tab.add_touch_screen()
  tab.set_frame_rate(5)
  tab.visit(link)
  tab
}

pub fn open_phone(link: Str = "/") -> BrowserTab { open_game(320, 568, link: link) }

pub fn open_remembering(verdicts: Str, link: Str = "/") -> BrowserTab {
  tab = open_phone(link: link)
  tab.store(:local, vigil_key, stored_vigil(verdicts))
  tab.reload()
  tab
}

// Opens the page, and waits until the first sky is in full moonlight.
pub fn start_game() -> BrowserTab {
  tab = open_game()
  click_and_wait_for_moon(tab, "Begin")
  tab
}

pub fn click_and_wait_for_moon(tab: BrowserTab, button: Str) {
  tab.click(button)
  wait(2s)
}

// Presses at the first point and moves through the others, without letting go.
pub fn drag_through(tab: BrowserTab, points: [Point]) {
  frame = frame_of(tab)
  for i, point in points {
    (x, y) = frame.to_window(point)
    tab.point_at(canvas(), x, y)
    if i == 0 { tab.pointer_down() }
  }
}

pub fn trace_through(tab: BrowserTab, points: [Point]) {
  drag_through(tab, points)
  tab.pointer_up()
}

// Plays on from a first sky that's in moonlight, until the dawn.
pub fn play_night(tab: BrowserTab, verdicts: Str) {
  for i, is_found in finds_in(verdicts) {
    if is_found {
      trace_through(tab, night_sky_after(verdicts[..i]).path())
    } else {
      tab.click("I can’t find it")
    }

    wait(1200ms)
    tab.click(css(".prompt .primary"))
    wait(1600ms)
  }
}

// Checks the length of a look whose sky has just been dealt.
pub fn expect_look(tab: BrowserTab, length: Duration) {
  wait(length + 800ms)
  expect headline(tab) == tracing
  wait(1s)
  expect headline(tab) == gone
}

// Begins a vigil, and stops at the last of these verdicts. Returns what the bar said of each sky.
pub fn play_vigil(tab: BrowserTab, verdicts: Str) -> List<Text> {
  // Sixteen skies take a while to paint, so they get as few frames as keep the clock true.
  tab.set_frame_rate(4)
  tab.click("Keep a vigil")
  play_on(tab, "", verdicts)
}

// The same, from the sky that's just been dealt after the `earlier` verdicts.
pub fn play_on(tab: BrowserTab, earlier: Str, verdicts: Str) -> List<Text> {
  var bars = List<Text>()
  for i, is_found in finds_in(verdicts) {
    if i > 0 { move_on(tab) }
    wait(1500ms)
    bars.push(progress(tab))
    if is_found {
      trace_through(tab, vigil_sky_after("{earlier}{verdicts[..i]}").path())
    } else {
      tab.click("I can’t find it")
    }
  }

  bars
}

// Presses the main button under a verdict, such as "On to 30°" or "See the dawn".
pub fn move_on(tab: BrowserTab) {
  wait(1s)
  tab.click(css(".prompt .primary"))
}
