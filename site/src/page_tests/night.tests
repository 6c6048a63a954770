import test_tabs { BrowserTab, TestColor, css, role, wait }

import ../geometry { Point }
import ../helpers/player {
  click_and_wait_for_moon, drag_through, open_game, start_game, trace_through,
}
import ../helpers/runs { night_sky_after }
import ../helpers/screen { canvas, colors_at, detail, frame_of, headline, lanterns }
import ../helpers/words { gone, holds, tracing }
import ../route
import ../sky { Sky }

with test_tabs

test "every bird is painted in its place, with its tail behind it" {
  tab = start_game()
  birds = night_sky_after("").birds
  tails = birds.map(bird => bird.at.moved(-25.0, F64(bird.heading)))
  beside = birds.map(bird => bird.at.moved(25.0, F64(bird.heading) + 70.0))
  expect colors_at(tab, birds.map(bird => bird.at.moved(8.0, F64(bird.heading))))
    .all(color => color.g < 110)
  expect colors_at(tab, tails).all(color => color.g < 110)
  expect colors_at(tab, beside).all(color => color.g > 140)
}

test "the flock shows only during the look" {
  tab = open_game()
  birds = night_sky_after("").birds[..30].map(bird => bird.at)
  tab.click("Begin")
  wait(600ms)
  expect detail(tab) == "This bridge bends about 20° at every bird."
  empty_sky = colors_at(tab, birds)
  wait(6200ms)
  expect headline(tab) == tracing and colors_at(tab, birds) != empty_sky
  wait(1s)
  expect headline(tab) == gone and colors_at(tab, birds) == empty_sky
}

test "nothing that's pressed in the dark brings back the look" {
  tab = start_game()
  birds = night_sky_after("").birds[30..60].map(bird => bird.at)
  wait(6s)
  empty_sky = colors_at(tab, birds)
  trace_through(tab, [Point { x: -100, y: 0 }, Point { x: -100, y: 100 }])
  tab.click("Start over")
  tab.click("Mute")
  tab.resize(900, 700)
  wait(200ms)
  tab.resize(900, 620)
  for _ in 0..3 {
    wait(800ms)
    expect headline(tab) == gone and colors_at(tab, birds) == empty_sky
  }
}

test "tracing the bridge leads on to a sharper one" {
  tab = start_game()
  path = night_sky_after("").path()
  trace_through(tab, path)
  expect headline(tab) == holds
  expect detail(tab) == "You followed {path.size} of its {path.size} birds."
  wait(1s)
  click_and_wait_for_moon(tab, "On to 30°")
  expect tab.texts(css(".bends .found")) == ["20°"]
  expect tab.texts(css(".bends [aria-current]")) == ["30°"]

  // This one is traced backward, and from memory.
  wait(7s)
  trace_through(tab, night_sky_after("F").path().reversed())
  expect headline(tab) == holds and lanterns(tab) == 3
}

test "a wrong line costs a lantern, and the same bend is tried again" {
  tab = start_game()
  trace_through(tab, [Point { x: 0, y: 400 }, Point { x: 1400, y: 400 }])
  expect detail(tab).ends_with("which is too few.") and lanterns(tab) == 2
  expect tab.is_visible(role(:img, "2 lanterns left"))

  // The thread stays, to be compared with the bridge.
  wait(3s)
  expect colors_at(tab, [Point { x: 0, y: 400 }]).all(color => color.r > 220 and color.g < 90)
  click_and_wait_for_moon(tab, "Try another at 20°")
  trace_through(tab, night_sky_after("M").path())
  expect headline(tab) == holds
}

test "a scribble over everything doesn't count" {
  tab = start_game()
  trace_through(tab, List.filled_by(24, i => Point { x: i * 60, y: 840 * (i % 2) }))
  expect detail(tab).ends_with("but strayed too far.")
}

test "a lap outside the river follows no bird, and a drag from star to star still holds" {
  tab = start_game()
  corners = [(-10, -10), (1410, -10), (1410, 850), (-10, 850), (-10, -10)]
  trace_through(tab, corners.map(((x, y)) => Point { x, y }))
  expect detail(tab) == "You followed 0 of its {night_sky_after("").span} birds, which is too few."
  expect lanterns(tab) == 2

  wait(1s)
  click_and_wait_for_moon(tab, "Try another at 20°")
  birds = night_sky_after("M").path().sorted_by(bird => bird.x)
  drag: List<Point> = [route.weaver_home] + birds + [route.cowherd_home]
  trace_through(tab, drag)
  expect headline(tab) == holds
}

test "giving up twice in a hurry costs one lantern, and doesn't skip the answer" {
  tab = start_game()
  tab.double_click("I can’t find it")
  expect headline(tab) == "Here it was." and lanterns(tab) == 2
}

test "a thread can be left, and carried on from either end" {
  tab = start_game()
  path = night_sky_after("").path()
  trace_through(tab, path[6..])
  wait(200ms)
  expect headline(tab) == tracing
  expect colors_at(tab, [path[6]]).all(color => color.r > 220 and color.g < 90)
  for bird in reverse path[..6] { trace_through(tab, [bird]) }
  tab.click("Cross here")
  expect headline(tab) == holds
}

test "a false start can be cleared, and most of a bridge is enough" {
  tab = start_game()
  path = night_sky_after("").path()
  trace_through(tab, [Point { x: 200, y: 0 }, Point { x: 1200, y: 0 }, Point { x: 1200, y: 840 }])
  tab.click("Start over")
  trace_through(tab, path[3..])
  tab.click("Cross here")
  expect detail(tab) == "You followed {path.size - 3} of its {path.size} birds."
}

test "a pointer that's down before the moon comes out still traces" {
  tab = open_game()
  path = night_sky_after("").path()
  tab.click("Begin")
  wait(400ms)
  drag_through(tab, [path[0]])
  wait(2s)
  for bird in path {
    (x, y) = frame_of(tab).to_window(bird)
    tab.point_at(canvas(), x, y)
  }

  tab.pointer_up()
  expect headline(tab) == holds
}

test "on a phone, a second finger is ignored and an interrupted touch isn't judged" {
  tab = open_game(390, 800)
  click_and_wait_for_moon(tab, "Begin")
  places = night_sky_after("").path().map(bird => frame_of(tab).to_window(bird))
  tab.finger_down(canvas(), places[0].0, places[0].1)
  tab.finger_down(canvas(), 30.0, 400.0, finger: 2)
  tab.finger_move(canvas(), 360.0, 400.0, finger: 2)
  tab.finger_up(finger: 2)
  for (x, y) in places { tab.finger_move(canvas(), x, y) }
  tab.cancel_touch()
  expect tab.is_visible("Cross here") and not tab.overflows_horizontally(css("html"))
  tab.click("Cross here")
  expect headline(tab) == holds
}

test "the look waits while the tab is hidden" {
  tab = start_game()
  tab.hide()
  wait(1m)
  tab.show()
  wait(1s)
  expect headline(tab) == tracing
}

fn is_white(color: TestColor) -> Bool { min(color.r, min(color.g, color.b)) > 245 }
fn is_golden(color: TestColor) -> Bool { color.r > 200 and color.r > color.b + 15 }

test "after a find, only the bridge is left, and the stars meet on it" {
  tab = start_game()
  sky = night_sky_after("")
  path = sky.path()
  homes = [route.weaver_home, route.cowherd_home]
  between_birds = [1, 2, path.size - 2].map(i => path[i].toward(path[i + 1], 0.5))
  expect colors_at(tab, homes).all(is_white) and not colors_at(tab, between_birds).any(is_golden)

  trace_through(tab, path)
  wait(5s)
  (weaver, cowherd) = route.places(path, 1.0)
  expect colors_at(tab, [weaver, cowherd]).all(is_white) and not colors_at(tab, homes).any(is_white)
  expect colors_at(tab, between_birds).all(is_golden)

  // A bird's body is darker than any part of the river.
  bodies = sky.birds.map(bird => bird.at.moved(18.0, F64(bird.heading)))
  expect colors_at(tab, bodies[..3]).all(color => color.b < 50)
  expect colors_at(tab, bodies[sky.span..]).all(color => color.b >= 50)
}

test "after a miss, the bridge is shown and the stars stay apart" {
  tab = start_game()
  path = night_sky_after("").path()
  tab.click("I can’t find it")
  wait(6s)
  expect colors_at(tab, [route.weaver_home, route.cowherd_home]).all(is_white)
  expect colors_at(tab, [path[8].toward(path[9], 0.5)]).all(is_golden)
}

test "the flock can be called back after a verdict, and still scatters from the next" {
  tab = start_game()
  tab.click("I can’t find it")
  wait(6s)
  expect not shows_others(tab, night_sky_after(""))
  tab.click("Show the flock")
  wait(200ms)
  expect shows_others(tab, night_sky_after("")) and tab.is_visible("Hide the flock")
  click_and_wait_for_moon(tab, "Try another at 20°")
  tab.click("I can’t find it")
  wait(6s)
  expect not shows_others(tab, night_sky_after("M"))
}

fn shows_others(tab: BrowserTab, sky: Sky) -> Bool {
  heads = sky.birds[sky.span..sky.span + 10].map(bird => bird.at.moved(18.0, F64(bird.heading)))
  colors_at(tab, heads).any(color => color.b < 50)
}
