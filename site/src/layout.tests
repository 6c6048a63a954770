// In any window that's at least 320 by 280, the buttons under the sky show whole.
import test_tabs { BrowserTab, css, wait }

import ./player { canvas, click_and_wait_for_moon, frame_of, headline, open_game, sky_after }

with test_tabs

// Whether each match is wholly inside the window.
fn shows_whole(tab: BrowserTab, selector: Str, width: Int, height: Int) -> Bool {
  tab.bounding_boxes(css(selector)).all(box => {
    0.0 <= box.x <= F64(width) - box.width and 0.0 <= box.y <= F64(height) - box.height
  })
}

test "on a phone that's on its side, a tapped bridge can be crossed without scrolling" {
  set_time_limit(120s)
  tab = open_game(640, 360, link: "/?night=7&look=3")
  click_and_wait_for_moon(tab, "Begin")
  frame = frame_of(tab)
  for bird in sky_after([]).path() {
    (x, y) = frame.to_window(bird)
    tab.finger_down(canvas(), x, y)
    tab.finger_up()
  }

  tab.scroll_by(css(".prompt p"), 0.0, 100.0)
  expect tab.bounding_box(css("main")).y == 0.0
  expect tab.texts(css(".prompt button")) == ["Start over", "Cross here"]
  expect shows_whole(tab, ".prompt button", 640, 360)
  tab.tap("Cross here")
  expect headline(tab) == "The bridge holds, and the stars meet."
  wait(1200ms)
  expect tab.texts(css(".prompt button")) == ["Show the flock", "On to 30°"]
  expect shows_whole(tab, ".prompt button", 640, 360)
}
