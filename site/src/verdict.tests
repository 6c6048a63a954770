import random

import ./helpers/skies { each_bend }
import ./helpers/threads { lap, paths, traced, traced_pairs }
import ./route
import ./thread { Thread }

fn at(x: Int, y: Int) -> Point { Point { x, y } }
fn level_path() -> List<Point> { List.filled_by(8, i => at(100 + 100 * i, 400)) }

fn judge_level(points: [Point]) -> Verdict { judge(traced(points), level_path()) }

expect judge_level([at(100, 400), at(600, 400)]) == Verdict { outcome: :found, touched: 6, span: 8 }

expect judge_level([at(100, 400), at(500, 400)])
  == Verdict { outcome: :too_few_birds, touched: 5, span: 8 }

expect judge_level([at(800, 460), at(100, 460)]).outcome == :found
expect judge_level([at(800, 470), at(100, 470)]).touched == 0
expect judge([], level_path()).outcome == :too_few_birds

expect not is_astray(at(100, 485), level_path()) and is_astray(at(100, 486), level_path())

// A short detour is forgiven and a long one isn't, unless it's on the bank.
expect judge_level([at(100, 400), at(800, 400), at(800, 700)]).outcome == :found
expect judge_level([at(100, 400), at(800, 400), at(800, 800)]).outcome == :wandered
expect judge_level([at(-20, 0), at(-20, 800), at(-20, 400), at(800, 400)]).outcome == :found

// A stitch on the river's very edge touches a bird, and the next place out doesn't.
test touches {
  [at(0, 400)], at(5, 400)       => true
  [at(-1, 400)], at(5, 400)      => false
  [at(1400, 400)], at(1395, 400) => true
  [at(1401, 400)], at(1395, 400) => false
  [at(700, 0)], at(700, 60)      => true
  [at(700, -1)], at(700, 60)     => false
  [at(700, 840)], at(700, 780)   => true
  [at(700, 841)], at(700, 780)   => false
}

// Going over the bridge again makes room for 24 stray stitches, at three a bird, and no more.
fn judge_retraced(detour: Int) -> Verdict {
  judge_level([at(800, 400), at(100, 400), at(800, 400), at(800, 400 + detour)])
}

expect judge_retraced(372).outcome == :found and judge_retraced(384).outcome == :wandered

test "a shaky hand that follows the bridge finds it, from either end" {
  var rng = random.new(1)
  for path in paths(each_bend(), 6) {
    var shaky = List<Point>()
    for bird in path { shaky.push(bird.moved(40.0, F64(rng.below(360)))) }
    expect judge(traced(shaky), path).outcome == :found
    expect judge(traced(shaky.reversed()), path).outcome == :found
  }
}

test "a drag from one star, through every bird, to the other star is a find" {
  for path in paths(each_bend(), 20) {
    birds = if path[0].x < 700 { path } else { path.reversed() }
    drag: List<Point> = [route.weaver_home] + birds + [route.cowherd_home]
    found = Verdict { outcome: :found, touched: path.size, span: path.size }
    expect judge(traced(drag), path) == found and judge(traced(drag.reversed()), path) == found
  }
}

test "a lap just outside the river touches no bird, and is a miss" {
  stitches = traced_pairs(lap)
  for path in paths(each_bend(), 6) {
    expect path.any(bird => stitches.any(stitch => stitch.is_within(grasp, bird)))
    expect judge(stitches, path) == Verdict { outcome: :too_few_birds, touched: 0, span: path.size }
  }
}

test "a scribble over the whole sky touches every bird, and loses" {
  scribble = traced(List.filled_by(40, i => at(i * 36, 840 * (i % 2))))
  for path in paths(each_bend(), 6) {
    expect judge(scribble, path)
      == Verdict { outcome: :wandered, touched: path.size, span: path.size }
  }
}

test "a scribble still loses after rubbing back and forth over three of the birds" {
  scribble = List.filled_by(24, i => at(i * 60, 840 * (i % 2)))
  for path in paths(each_bend(), 6) {
    rubbing = List.filled_by(600, i => path[5 + 2 * (i % 2)])
    expect judge(traced(scribble + rubbing), path).outcome == :wandered
  }
}

test "someone who taps from bird to bird is told to cross only when that would win" {
  for path in paths(each_bend(), 20) {
    for birds in [path, path.reversed()] {
      var thread = Thread()
      for bird in birds {
        if not thread.reaches_across() { thread.begin_stroke(bird) }
      }

      expect thread.reaches_across() and judge(thread.stitches, path).outcome == :found
    }
  }
}
