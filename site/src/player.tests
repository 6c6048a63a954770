// Helpers that play the page as a person would. They all play night 7 or vigil 7.
import test_tabs { BrowserTab, css, open_blank_tab, wait }

import ./frame { Box, Frame }
import ./geometry { Point }
import ./helpers/runs { finds_in, night_sky_after, vigil_sky_after }

pub fn canvas() -> Text { css("canvas") }

pub fn open_game(width: Int = 900, height: Int = 620, link: Str = "/?night=7") -> BrowserTab {
  tab = open_blank_tab()
  tab.resize(width, height)
  tab.add_touch_screen()
  tab.set_frame_rate(5)
  tab.visit(link)
  tab
}

// Opens the page, and waits until the first sky is in full moonlight.
pub fn start_game() -> BrowserTab {
  tab = open_game()
  click_and_wait_for_moon(tab, "Begin")
  tab
}

pub fn click_and_wait_for_moon(tab: BrowserTab, button: Str) {
  tab.click(button)
  wait(2s)
}

pub fn frame_of(tab: BrowserTab) -> Frame {
  room = tab.bounding_box(css("#stage"))
  Frame.fit(Box { left: room.x, top: room.y, width: room.width, height: room.height })
}

// Presses at the first point and moves through the others, without letting go.
pub fn drag_through(tab: BrowserTab, points: [Point]) {
  frame = frame_of(tab)
  for i, point in points {
    (x, y) = frame.to_window(point)
    tab.point_at(canvas(), x, y)
    if i == 0 { tab.pointer_down() }
  }
}

pub fn trace_through(tab: BrowserTab, points: [Point]) {
  drag_through(tab, points)
  tab.pointer_up()
}

pub fn colors_at(tab: BrowserTab, points: [Point]) -> List<test_tabs.TestColor> {
  frame = frame_of(tab)
  var colors = List<test_tabs.TestColor>()
  for point in points {
    (x, y) = frame.to_window(point)
    colors.push(tab.color_at(canvas(), x, y))
  }

  colors
}

pub fn headline(tab: BrowserTab) -> Text { tab.texts(css(".prompt strong")).join("") }
pub fn detail(tab: BrowserTab) -> Text { tab.texts(css(".prompt span")).join("") }
pub fn lanterns(tab: BrowserTab) -> Int { tab.count(css(".lantern.lit")) }

// Plays on from a first sky that's in moonlight, until the dawn.
pub fn play_night(tab: BrowserTab, verdicts: Str) {
  for i, is_found in finds_in(verdicts) {
    if is_found {
      trace_through(tab, night_sky_after(verdicts[..i]).path())
    } else {
      tab.click("I can’t find it")
    }

    wait(1200ms)
    tab.click(css(".prompt .primary"))
    wait(1600ms)
  }
}

pub fn chosen(tab: BrowserTab) -> List<Text> { tab.texts(css(`.looks [aria-pressed="true"]`)) }

pub fn main_button(tab: BrowserTab) -> List<Text> { tab.texts(css(".primary")) }

// Checks the length of a look whose sky has just been dealt.
pub fn expect_look(tab: BrowserTab, length: Duration) {
  wait(length + 800ms)
  expect headline(tab) == "Trace the bridge from bank to bank."
  wait(1s)
  expect headline(tab) == "The moon has gone."
}

pub fn progress(tab: BrowserTab) -> Text { tab.texts(css(".progress")).join("") }

// Begins a vigil, and stops at the last of these verdicts. Returns what the bar said of each sky.
pub fn play_vigil(tab: BrowserTab, verdicts: Str) -> List<Text> {
  // Sixteen skies take a while to paint, so they get as few frames as keep the clock true.
  tab.set_frame_rate(4)
  tab.click("Keep a vigil")
  play_on(tab, "", verdicts)
}

// The same, from the sky that's just been dealt after the `earlier` verdicts.
pub fn play_on(tab: BrowserTab, earlier: Str, verdicts: Str) -> List<Text> {
  var bars = List<Text>()
  for i, is_found in finds_in(verdicts) {
    if i > 0 { go_on(tab) }
    wait(1500ms)
    bars.push(progress(tab))
    if is_found {
      trace_through(tab, vigil_sky_after("{earlier}{verdicts[..i]}").path())
    } else {
      tab.click("I can’t find it")
    }
  }

  bars
}

// Goes on from a verdict to the next sky, or to the dawn.
pub fn go_on(tab: BrowserTab) {
  wait(1s)
  tab.click(css(".prompt .primary"))
}
