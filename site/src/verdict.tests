import random

import ./bridge { Bend }
import ./sky
import ./thread { Thread }

fn at(x: Int, y: Int) -> Point { Point { x, y } }
fn level_path() -> List<Point> { List.filled_by(8, i => at(100 + 100 * i, 400)) }

fn traced(points: [Point]) -> List<Point> {
  var thread = Thread()
  thread.begin_stroke(points[0])
  for point in points { thread.draw_to(point) }
  thread.stitches
}

fn judge_level(points: [Point]) -> Verdict { judge(traced(points), level_path()) }

expect judge_level([at(100, 400), at(600, 400)]) == Verdict { outcome: :found, touched: 6, span: 8 }

expect judge_level([at(100, 400), at(500, 400)])
  == Verdict { outcome: :too_few_birds, touched: 5, span: 8 }

expect judge_level([at(800, 460), at(100, 460)]).outcome == :found
expect judge_level([at(800, 470), at(100, 470)]).touched == 0
expect judge([], level_path()).outcome == :too_few_birds

expect not is_astray(at(100, 485), level_path()) and is_astray(at(100, 486), level_path())

// A short detour is forgiven and a long one isn't, unless it's on the bank.
expect judge_level([at(100, 400), at(800, 400), at(800, 700)]).outcome == :found
expect judge_level([at(100, 400), at(800, 400), at(800, 800)]).outcome == :wandered
expect judge_level([at(-20, 0), at(-20, 800), at(-20, 400), at(800, 400)]).outcome == :found

fn paths(bend: Bend, count: Size) -> List<List<Point>> {
  var rng = random.new(bend), dealt = List<List<Point>>()
  for _ in 0..count { dealt.push(sky.deal(bend, edit rng).path()) }
  dealt
}

test "a shaky hand that follows the bridge finds it, from either end" {
  var rng = random.new(1)
  for path in paths(each(20, 50, 80), 6) {
    var shaky = List<Point>()
    for bird in path { shaky.push(bird.moved(40.0, F64(rng.below(360)))) }
    expect judge(traced(shaky), path).outcome == :found
    expect judge(traced(shaky.reversed()), path).outcome == :found
  }
}

test "a scribble over the whole sky touches every bird, and loses" {
  scribble = traced(List.filled_by(40, i => at(i * 36, 840 * (i % 2))))
  for path in paths(each(20, 50, 80), 6) {
    expect judge(scribble, path)
      == Verdict { outcome: :wandered, touched: path.size, span: path.size }
  }
}

test "fewer than one blind guess in a hundred wins" {
  var rng = random.new(2), wins = 0
  for path in paths(each(20, 50, 80), 6) {
    for guess in 0..100 {
      // These are straight lines, and lines with up to three corners.
      legs = 1 + guess % 4
      var corners = List<Point>()
      for i in 0..=legs { corners.push(at(1400 * i / legs, rng.between(100, 740))) }
      if judge(traced(corners), path).outcome == :found { wins += 1 }
    }
  }

  expect wins < 6
}

test "someone who taps from bird to bird is judged only when they've got far enough to win" {
  for path in paths(each(20, 50, 80), 20) {
    for birds in [path, path.reversed()] {
      var thread = Thread()
      for bird in birds {
        if not thread.reaches_across() { thread.begin_stroke(bird) }
      }

      expect thread.reaches_across() and judge(thread.stitches, path).outcome == :found
    }
  }
}
