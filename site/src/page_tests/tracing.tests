// Laying thread and having it judged, by mouse, touch and keys.
import random
import test_tabs { BrowserTab, css, wait }

import ../geometry { Point }
import ../helpers/player {
  click_and_wait_for_moon, drag_through, open_game, start_game, trace_through,
}
import ../helpers/runs { night_sky_after }
import ../helpers/screen { canvas, colors_at, detail, frame_of, headline, lanterns }
import ../helpers/words { across, holds, tracing, was_here }
import ../route

with test_tabs

// Presses the arrow keys until the needle is as near to `to` as it can be, and returns its place.
fn steer(tab: BrowserTab, from: Point, to: Point) -> Point {
  (right, down) = ((to.x - from.x + 17).floor_div(35), (to.y - from.y + 17).floor_div(35))
  for _ in 0..right.abs() {
    tab.press(if right > 0 { "right" } else { "left" })
  }

  for _ in 0..down.abs() {
    tab.press(if down > 0 { "down" } else { "up" })
  }

  Point { x: from.x + 35 * right, y: from.y + 35 * down }
}

test "a sky can be played with the keyboard alone" {
  set_time_limit(120s)
  tab = open_game()
  tab.press("enter")
  wait(2s)
  var needle = steer(tab, Point { x: 35, y: 420 }, Point { x: 700, y: 35 })
  tab.press("space")
  wait(200ms)
  expect colors_at(tab, [needle, needle.moved(22.0, 0.0)])
    .all(color => color.r > 220 and color.g < 130)

  tab.press("tab")
  expect tab.is_focused("Start over")
  tab.press("space")
  expect tab.is_focused(canvas()) and tab.is_visible("I can’t find it")

  tab.press("enter")
  expect headline(tab) == tracing and lanterns(tab) == 3

  for bird in night_sky_after("").path() {
    needle = steer(tab, needle, bird)
    tab.press("space")
  }

  expect headline(tab) == across
  tab.press("enter")
  expect headline(tab) == holds
  wait(1200ms)
  expect tab.is_focused("On to 30°")
  tab.press("enter")
  wait(2s)
  expect tab.is_focused(canvas())
}

test "a window that's resized in the middle of a trace keeps the thread in its place" {
  tab = start_game()
  path = night_sky_after("").path()
  trace_through(tab, path[..10])
  tab.resize(500, 900)
  wait(400ms)
  expect colors_at(tab, [path[0]]).all(color => color.r > 220 and color.g < 90)
  trace_through(tab, path[10..])
  expect detail(tab) == "You followed {path.size} of its {path.size} birds."
}

// A context menu or another window can swallow the release. All that the page hears then is that
// it has lost the pointer.
test "a pointer that's been taken away draws no more, and its thread is kept" {
  tab = start_game()
  drag_through(tab, [Point { x: 100, y: 300 }, Point { x: 300, y: 300 }])
  tab.fire_event(canvas(), each("lostpointercapture", "pointercancel"))
  (x, y) = frame_of(tab).to_window(Point { x: 700, y: 300 })
  tab.point_at(canvas(), x, y)
  wait(400ms)
  colors = colors_at(tab, [Point { x: 200, y: 300 }, Point { x: 500, y: 300 }])
  expect colors.map(color => color.r > 220 and color.g < 90) == [true, false]
}

fn from_left(path: [Point]) -> List<Point> {
  if path[0].x < 700 { path.list() } else { path.reversed() }
}

// A night whose first bridge has its last two birds both at the right bank, and that bridge.
fn night_with_two_birds_ashore() -> (Int, List<Point>) {
  for night in 7..100 {
    path = from_left(night_sky_after("", number: night).path())
    if path[path.size - 2].x >= 1322 { return (night, path) }
  }

  panic("none of these nights has such a bridge")
}

test "someone who taps every bird isn't judged until they cross" {
  set_time_limit(120s)
  (night, path) = night_with_two_birds_ashore()
  tab = open_game()
  tab.visit("/?night={night}")
  click_and_wait_for_moon(tab, "Begin")
  for i, bird in path {
    trace_through(tab, [bird])
    expect headline(tab) == if i < path.size - 2 { tracing } else { across }
  }

  expect detail(tab) == "Press Cross here, carry on, or start over."
  tab.click("Cross here")
  expect detail(tab) == "You followed {path.size} of its {path.size} birds."
}

test "a finger that slips a little has still only tapped, and can start over" {
  tab = open_game(1280, 800)
  click_and_wait_for_moon(tab, "Begin")
  for (bank, slip) in [(0, 0.0), (1400, 3.0)] {
    (x, y) = frame_of(tab).to_window(Point { x: bank, y: 400 })
    tab.finger_down(canvas(), x, y)
    tab.finger_move(canvas(), x + slip, y)
    tab.finger_up()
  }

  expect headline(tab) == across and lanterns(tab) == 3
  tab.click("Start over")
  expect headline(tab) == tracing and tab.is_visible("I can’t find it")
}

// Each tap wobbles for much further than half a bird in all, but never gets that far from its
// start.
test "no run of taps and ties gives a verdict, in moonlight or in the dark" {
  set_time_limit(120s)
  (seed, width, height, delay) = each((1, 900, 620, 0s), (2, 390, 800, 7s))
  tab = open_game(width, height)
  click_and_wait_for_moon(tab, "Begin")
  wait(delay)
  var rng = random.new(seed), steps_across = 0
  for _ in 0..24 {
    if rng.chance(0.3) {
      tab.press(["left", "right", "up", "down"][rng.below(4)])
      tab.press("space")
    } else {
      var tap: List<Point> = [Point { x: 700 * rng.below(3), y: rng.between(50, 790) }]
      for _ in 0..rng.below(4) { tap.push(tap[0].moved(33.0, F64(rng.below(360)))) }
      trace_through(tab, tap)
    }

    expect tab.is_visible("Cross here") and lanterns(tab) == 3
    if headline(tab) == across { steps_across += 1 }
  }

  expect steps_across >= 12
}

test "a drag that finishes a tapped thread is judged at once" {
  tab = start_game()
  path = night_sky_after("").path()
  for bird in path[..path.size / 2] { trace_through(tab, [bird]) }
  drag_through(tab, path[path.size / 2..])
  expect headline(tab) == across
  tab.pointer_up()
  expect headline(tab) == holds
}

test "a press is a drag once it has moved over half a bird's length, even if it comes back" {
  (distance, expected) = each((35, across), (36, was_here))
  tab = start_game()
  far_bank = Point { x: 1400, y: 400 }
  trace_through(tab, [Point { x: 0, y: 400 }])
  trace_through(tab, [far_bank, Point { x: 1400, y: 400 + distance }, far_bank])
  expect headline(tab) == expected
}

test "Enter judges a thread that stops short, as Cross here does" {
  tab = start_game()
  trace_through(tab, night_sky_after("").path()[..4])
  tab.press("enter")
  expect detail(tab).ends_with("which is too few.") and lanterns(tab) == 2
}

test "a right click and the first Space lay no thread, and Ctrl+Enter gives no verdict" {
  tab = open_game(link: "/?night=7&look=12")
  click_and_wait_for_moon(tab, "Begin")
  tab.right_click(canvas())
  expect tab.is_visible("I can’t find it")
  tab.press("space")
  expect tab.is_visible("I can’t find it")
  tab.press("space")
  expect tab.is_visible("Cross here")
  tab.press("ctrl+enter")
  expect headline(tab) == tracing and lanterns(tab) == 3
  tab.press("enter")
  expect detail(tab).ends_with("which is too few.") and lanterns(tab) == 2
}

// This records a limit that README.md states.
test "a second drag is joined to the first by a straight line, which can stray" {
  tab = open_game(link: "/?night=26&look=12")
  click_and_wait_for_moon(tab, "Begin")
  path = from_left(night_sky_after("", number: 26).path())
  trace_through(tab, path[..9])
  expect headline(tab) == tracing
  trace_through(tab, path[9..].reversed())
  expect detail(tab) == "You followed 19 of its 19 birds, but strayed too far."
}

test "a scribble over everything doesn't count" {
  tab = start_game()
  trace_through(tab, List.filled_by(24, i => Point { x: i * 60, y: 840 * (i % 2) }))
  expect detail(tab).ends_with("but strayed too far.")
}

test "a lap outside the river follows no bird, and a drag from star to star still holds" {
  tab = start_game()
  corners = [(-10, -10), (1410, -10), (1410, 850), (-10, 850), (-10, -10)]
  trace_through(tab, corners.map(((x, y)) => Point { x, y }))
  expect detail(tab) == "You followed 0 of its {night_sky_after("").span} birds, which is too few."
  expect lanterns(tab) == 2

  wait(1s)
  click_and_wait_for_moon(tab, "Try another at 20°")
  birds = night_sky_after("M").path().sorted_by(bird => bird.x)
  drag: List<Point> = [route.weaver_home] + birds + [route.cowherd_home]
  trace_through(tab, drag)
  expect headline(tab) == holds
}

test "a thread can be left, and carried on from either end" {
  tab = start_game()
  path = night_sky_after("").path()
  trace_through(tab, path[6..])
  wait(200ms)
  expect headline(tab) == tracing
  expect colors_at(tab, [path[6]]).all(color => color.r > 220 and color.g < 90)
  for bird in reverse path[..6] { trace_through(tab, [bird]) }
  tab.click("Cross here")
  expect headline(tab) == holds
}

test "a false start can be cleared, and most of a bridge is enough" {
  tab = start_game()
  path = night_sky_after("").path()
  trace_through(tab, [Point { x: 200, y: 0 }, Point { x: 1200, y: 0 }, Point { x: 1200, y: 840 }])
  tab.click("Start over")
  trace_through(tab, path[3..])
  tab.click("Cross here")
  expect detail(tab) == "You followed {path.size - 3} of its {path.size} birds."
}

test "a pointer that's down before the moon comes out still traces" {
  tab = open_game()
  path = night_sky_after("").path()
  tab.click("Begin")
  wait(400ms)
  drag_through(tab, [path[0]])
  wait(2s)
  for bird in path {
    (x, y) = frame_of(tab).to_window(bird)
    tab.point_at(canvas(), x, y)
  }

  tab.pointer_up()
  expect headline(tab) == holds
}

test "on a phone, a second finger is ignored and an interrupted touch isn't judged" {
  tab = open_game(390, 800)
  click_and_wait_for_moon(tab, "Begin")
  places = night_sky_after("").path().map(bird => frame_of(tab).to_window(bird))
  tab.finger_down(canvas(), places[0].0, places[0].1)
  tab.finger_down(canvas(), 30.0, 400.0, finger: 2)
  tab.finger_move(canvas(), 360.0, 400.0, finger: 2)
  tab.finger_up(finger: 2)
  for (x, y) in places { tab.finger_move(canvas(), x, y) }
  tab.cancel_touch()
  expect tab.is_visible("Cross here") and not tab.overflows_horizontally(css("html"))
  tab.click("Cross here")
  expect headline(tab) == holds
}

test "drawing over the demo doesn't touch the game" {
  tab = open_game()
  wait(400ms)
  trace_through(tab, night_sky_after("").path()[..3])
  click_and_wait_for_moon(tab, "Begin")
  expect tab.is_visible("I can’t find it") and lanterns(tab) == 3
}
