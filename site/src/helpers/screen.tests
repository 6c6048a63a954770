// Reads what the page shows, without changing it.
import test_tabs { BrowserTab, TestColor, css }

import ../frame { Box, Frame }
import ../geometry { Point }
import ./words { go_on }

pub fn canvas() -> Text { css("canvas") }

pub fn frame_of(tab: BrowserTab) -> Frame {
  room = tab.bounding_box(css("#stage"))
  Frame.fit(Box { left: room.x, top: room.y, width: room.width, height: room.height })
}

pub fn colors_at(tab: BrowserTab, points: [Point]) -> List<TestColor> {
  frame = frame_of(tab)
  var colors = List<TestColor>()
  for point in points {
    (x, y) = frame.to_window(point)
    colors.push(tab.color_at(canvas(), x, y))
  }

  colors
}

pub fn headline(tab: BrowserTab) -> Text { tab.texts(css(".prompt strong")).join("") }
pub fn detail(tab: BrowserTab) -> Text { tab.texts(css(".prompt span")).join("") }
pub fn lanterns(tab: BrowserTab) -> Int { tab.count(css(".lantern.lit")) }

pub fn chosen(tab: BrowserTab) -> List<Text> { tab.texts(css(`.looks [aria-pressed="true"]`)) }

pub fn main_button(tab: BrowserTab) -> List<Text> { tab.texts(css(".primary")) }

pub fn progress(tab: BrowserTab) -> Text { tab.texts(css(".progress")).join("") }

// What the title says of the remembered vigil, which is nothing if it offers none.
pub fn offered(tab: BrowserTab) -> Text {
  expect tab.is_visible("Begin") and tab.is_visible(go_on) == tab.is_visible(css("#played"))
  tab.texts(css("#played")).join("")
}

// Whether each match is wholly inside the window. A screen that scrolls down is given no height.
pub fn shows_whole(tab: BrowserTab, selector: Str, width: Int, height: Int?) -> Bool {
  tab.bounding_boxes(css(selector)).all(box => {
    fits_down = if height is some(most) { 0.0 <= box.y <= F64(most) - box.height } else { true }
    fits_down and 0.0 <= box.x <= F64(width) - box.width
  })
}
