import random

import ./bridge { Bend }
import ./geometry { angle_between }
import ./helpers/runs { night_sky_after }
import ./helpers/skies { each_bend, skies }
import ./route
import ./sky
import ./thread { Thread }

fn at(x: Int, y: Int) -> Point { Point { x, y } }
fn level_path() -> List<Point> { List.filled_by(8, i => at(100 + 100 * i, 400)) }

fn traced(points: [Point]) -> List<Point> {
  var thread = Thread()
  thread.begin_stroke(points[0])
  for point in points { thread.draw_to(point) }
  thread.stitches
}

fn judge_level(points: [Point]) -> Verdict { judge(traced(points), level_path()) }

expect judge_level([at(100, 400), at(600, 400)]) == Verdict { outcome: :found, touched: 6, span: 8 }

expect judge_level([at(100, 400), at(500, 400)])
  == Verdict { outcome: :too_few_birds, touched: 5, span: 8 }

expect judge_level([at(800, 460), at(100, 460)]).outcome == :found
expect judge_level([at(800, 470), at(100, 470)]).touched == 0
expect judge([], level_path()).outcome == :too_few_birds

expect not is_astray(at(100, 485), level_path()) and is_astray(at(100, 486), level_path())

// A short detour is forgiven and a long one isn't, unless it's on the bank.
expect judge_level([at(100, 400), at(800, 400), at(800, 700)]).outcome == :found
expect judge_level([at(100, 400), at(800, 400), at(800, 800)]).outcome == :wandered
expect judge_level([at(-20, 0), at(-20, 800), at(-20, 400), at(800, 400)]).outcome == :found

// A stitch on the river's very edge touches a bird, and the next place out doesn't.
test touches {
  [at(0, 400)], at(5, 400)       => true
  [at(-1, 400)], at(5, 400)      => false
  [at(1400, 400)], at(1395, 400) => true
  [at(1401, 400)], at(1395, 400) => false
  [at(700, 0)], at(700, 60)      => true
  [at(700, -1)], at(700, 60)     => false
  [at(700, 840)], at(700, 780)   => true
  [at(700, 841)], at(700, 780)   => false
}

// Going over the bridge again makes room for 24 stray stitches, at three a bird, and no more.
fn judge_retraced(detour: Int) -> Verdict {
  judge_level([at(800, 400), at(100, 400), at(800, 400), at(800, 400 + detour)])
}

expect judge_retraced(372).outcome == :found and judge_retraced(384).outcome == :wandered

fn paths(bend: Bend, count: Size) -> List<List<Point>> {
  skies(bend, count).map(dealt => dealt.path())
}

test "a shaky hand that follows the bridge finds it, from either end" {
  var rng = random.new(1)
  for path in paths(each_bend(), 6) {
    var shaky = List<Point>()
    for bird in path { shaky.push(bird.moved(40.0, F64(rng.below(360)))) }
    expect judge(traced(shaky), path).outcome == :found
    expect judge(traced(shaky.reversed()), path).outcome == :found
  }
}

test "a drag from one star, through every bird, to the other star is a find" {
  for path in paths(each_bend(), 20) {
    birds = if path[0].x < 700 { path } else { path.reversed() }
    drag: List<Point> = [route.weaver_home] + birds + [route.cowherd_home]
    found = Verdict { outcome: :found, touched: path.size, span: path.size }
    expect judge(traced(drag), path) == found and judge(traced(drag.reversed()), path) == found
  }
}

test "a lap just outside the river touches no bird, and is a miss" {
  stitches = traced(lap.map(((x, y)) => at(x, y)))
  for path in paths(each_bend(), 6) {
    expect path.any(bird => stitches.any(stitch => stitch.is_within(grasp, bird)))
    expect judge(stitches, path) == Verdict { outcome: :too_few_birds, touched: 0, span: path.size }
  }
}

test "a scribble over the whole sky touches every bird, and loses" {
  scribble = traced(List.filled_by(40, i => at(i * 36, 840 * (i % 2))))
  for path in paths(each_bend(), 6) {
    expect judge(scribble, path)
      == Verdict { outcome: :wandered, touched: path.size, span: path.size }
  }
}

test "a scribble still loses after rubbing back and forth over three of the birds" {
  scribble = List.filled_by(24, i => at(i * 60, 840 * (i % 2)))
  for path in paths(each_bend(), 6) {
    rubbing = List.filled_by(600, i => path[5 + 2 * (i % 2)])
    expect judge(traced(scribble + rubbing), path).outcome == :wandered
  }
}

test "fewer than one blind guess in a hundred wins" {
  var rng = random.new(2), wins = 0
  for path in paths(each_bend(), 6) {
    for guess in 0..100 {
      // These are straight lines, and lines with up to three corners.
      legs = 1 + guess % 4
      var corners = List<Point>()
      for i in 0..=legs { corners.push(at(1400 * i / legs, rng.between(100, 740))) }
      if judge(traced(corners), path).outcome == :found { wins += 1 }
    }
  }

  expect wins < 6
}

// Bridges of one bend are somewhat alike, so this is a better guess than a random line.
test "tracing another sky's bridge wins fewer than one time in twenty" {
  set_time_limit(120s)
  dealt = paths(each_bend(), 30)
  var wins = 0
  for guess in dealt {
    stitches = traced(guess)
    wins += dealt.count(path => path != guess and judge(stitches, path).outcome == :found)
  }

  expect 20 * wins < 30 * 29
}

// A search tuned this broad zigzag to the commonest shape of a plain walk at 80 degrees.
const tuned_guess = [
  (101, 488), (67, 643), (58, 696), (257, 658), (241, 624), (199, 585), (222, 478), (374, 582),
  (377, 604), (367, 433), (497, 574), (592, 391), (495, 417), (610, 539), (633, 427), (702, 519),
  (667, 425), (724, 395), (777, 431), (804, 433), (812, 469), (700, 343), (698, 326), (761, 416),
  (655, 435), (824, 381), (834, 374), (816, 305), (929, 422), (900, 281), (1023, 381), (1019, 216),
  (1074, 225), (1145, 390), (1186, 166), (1328, 147), (1313, 233), (1305, 266), (1278, 336),
]

test "a shape that's tuned to win blindly wins at most one time in ten" {
  set_time_limit(5m)
  stitches = traced(tuned_guess.map(((x, y)) => at(x, y)))
  expect paths(each(80, 70), 300).count(path => judge(stitches, path).outcome == :found) <= 30
}

// This is the best that an earlier search found against today's skies. It was tuned on nights 0 to
// 2047.
const broad_guess = [
  (-29, 723), (142, 719), (122, 400), (259, 435), (269, 633), (390, 616), (379, 471), (423, 403),
  (529, 561), (515, 559), (592, 556), (584, 346), (766, 383), (704, 539), (789, 562), (859, 492),
  (876, 415), (967, 435), (916, 590), (1056, 563), (1076, 529), (1137, 567), (1170, 625),
  (1196, 713), (1266, 678), (1036, 677), (1107, 627), (1232, 681), (1219, 723), (1257, 655),
  (1240, 607), (1237, 674), (1168, 695), (1260, 667), (1171, 678), (1267, 670), (1205, 693),
  (1292, 663), (1148, 714), (1153, 727), (1171, 709), (1405, 719),
]

test "a broad zigzag wins at most one night's last sky in ten" {
  set_time_limit(10m)
  stitches = traced(broad_guess.map(((x, y)) => at(x, y)))
  var wins = 0
  for number in 2048..2848 {
    last_sky = night_sky_after("FFFFFF", number: number)
    if judge(stitches, last_sky.path()).outcome == :found { wins += 1 }
  }

  expect wins <= 80
}

// This won over a tenth of the skies at 75 degrees, until their bridges were made to swing further.
const guess_for_vigils = [
  (1403, 855), (1401, -13), (571, -30), (478, -30), (1430, -30), (417, -30), (1430, -3), (-12, -2),
  (-4, 852), (1150, 841), (-30, 846), (-13, 150), (430, 163), (450, 364), (212, 362), (166, 260),
  (235, 248), (620, 240), (556, 418), (644, 456), (791, 423), (882, 592), (922, 584), (779, 437),
  (863, 518), (781, 454), (859, 515), (709, 378), (715, 342), (713, 389), (869, 530), (777, 450),
  (833, 372), (748, 537), (1004, 421), (1030, 553), (1126, 508), (1249, 621), (1264, 688),
  (998, 673),
]

test "a shape that's tuned to a vigil's sharp bends wins at most one time in ten" {
  set_time_limit(10m)
  stitches = traced(guess_for_vigils.map(((x, y)) => at(x, y)))
  expect paths(each(65, 75), 500).count(path => judge(stitches, path).outcome == :found) <= 50
}

// A lap just outside the river is free, and comes within grasp of the birds nearest to its edges.
const lap = [
  (-30, -3), (1600, -3), (1403, -200), (1403, -30), (1403, 1040), (1600, 843), (1430, 843),
  (-200, 843), (-3, 1040), (-3, 870), (-3, -30),
]

// A search tuned this to follow that lap, on 4,096 other skies, while a lap still touched birds.
const after_lap = [
  (-3, 119), (-30, 119), (-28, 653), (-19, 762), (-30, 839), (-30, 860), (97, 858), (-30, 851),
  (-26, 394), (136, 394), (227, 595), (286, 519), (289, 419), (504, 495), (576, 553), (633, 663),
  (745, 643), (598, 650), (629, 665), (749, 637), (472, 694), (335, 650), (396, 564), (630, 649),
  (696, 651), (775, 685), (595, 641), (723, 647), (657, 722), (675, 614), (675, 560), (654, 678),
  (824, 500), (871, 677), (981, 621), (942, 442), (1088, 408), (1091, 582), (1161, 619),
  (1228, 577), (1218, 308),
]

fn wins_of(guess: [(Int, Int)], dealt: [List<Point>]) -> Int {
  stitches = traced(guess.map(((x, y)) => at(x, y)))
  dealt.count(path => judge(stitches, path).outcome == :found)
}

// README.md's odds come from 8,000 skies at each bend, and these are the first of them.
test "no blind guess that's known wins one in ten of the sharpest skies, and a lap adds nothing" {
  set_time_limit(10m)
  dealt = paths(80, 1000)
  expect wins_of(lap[..] + after_lap, dealt) == 68 and wins_of(after_lap, dealt) == 68
  expect 70 < wins_of(broad_guess, dealt) < 100
  expect wins_of(guess_for_vigils, dealt) < 70 and wins_of(tuned_guess, dealt) < 70
}

data Chain { places: List<Point>, sharpest_turn: Int }

fn is_gentler(a: Chain, b: Chain) -> Bool { a.sharpest_turn < b.sharpest_turn }

// The chain of neighbors from bank to bank whose sharpest turn is the gentlest.
fn gentlest_chain(places: [Point]) -> List<Point> {
  var open = Heap<Chain>(), followed = Set<(Point, Point)>()
  for start in places.filter(place => place.x <= 70) {
    for next in neighbors(start, places) {
      open.push(Chain { places: [start, next], sharpest_turn: 0 }, is_gentler)
    }
  }

  loop {
    chain = open.pop(is_gentler) else panic("the bridge is one such chain")
    [.., previous, last] = chain.places else panic("a chain begins with two places")
    if last.x >= 1330 { return chain.places }
    if followed.has((previous, last)) { continue }
    followed.add((previous, last))
    for next in neighbors(last, places) {
      turn = angle_between(previous.direction_to(last), last.direction_to(next))
      sharpest_turn = max(chain.sharpest_turn, turn)
      open.push(Chain { places: chain.places + [next], sharpest_turn }, is_gentler)
    }
  }
}

fn neighbors(place: Point, places: [Point]) -> List<Point> {
  places.filter(other => other != place and other.is_within(112, place))
}

// Sorting hides which birds come first in the list.
fn places_in(dealt: Sky) -> List<Point> {
  dealt.birds.map(bird => bird.at).sorted_by(place => (place.x, place.y))
}

// This is where "only direction reveals the bridge" stops, as README.md says. Its birds' places lie
// on a curve, and at a gentle bend a scattered flock seldom has a smoother one.
test "a search for the smoothest chain of places finds gentle bridges, but not sharp ones" {
  set_time_limit(120s)
  (bend, fewest, most): (Bend, Int, Int) =
    each((20, 28, 30), (30, 10, 24), (40, 0, 6), (50, 0, 0), (60, 0, 0), (70, 0, 0), (80, 0, 0))
  var rng = random.new(bend), wins = 0
  for _ in 0..30 {
    dealt = sky.deal(bend, edit rng)
    if judge(traced(gentlest_chain(places_in(dealt))), dealt.path()).outcome == :found { wins += 1 }
  }

  expect fewest <= wins <= most
}

// Carries `chain` on to the far bank, by neighbors, with every turn within 4 degrees of `bend`.
fn steady_chain(chain: List<Point>, places: [Point], bend: Bend) -> List<Point>? {
  last = chain[chain.size - 1]
  if last.x >= 1330 { return chain }
  for next in neighbors(last, places) {
    if chain.has(next) { continue }
    if chain is [.., previous, _] {
      turn = angle_between(previous.direction_to(last), last.direction_to(next))
      if (turn - bend).abs() > 4 { continue }
    }

    if steady_chain(chain + [next], places, bend) is some(whole) { return whole }
  }

  none
}

// This records a limit that README.md states. It isn't a rule to keep.
test "a search for places that turn by the sky's bend finds the bridge at every bend" {
  set_time_limit(120s)
  bend = each_bend()
  var rng = random.new(bend)
  for _ in 0..10 {
    dealt = sky.deal(bend, edit rng)
    places = places_in(dealt)
    starts = places.filter(place => place.x <= 70)
    chains = starts.filter_map(start => steady_chain([start], places, bend))
    expect judge(traced(chains[0]), dealt.path()).outcome == :found
  }
}

test "someone who taps from bird to bird is told to cross only when that would win" {
  for path in paths(each_bend(), 20) {
    for birds in [path, path.reversed()] {
      var thread = Thread()
      for bird in birds {
        if not thread.reaches_across() { thread.begin_stroke(bird) }
      }

      expect thread.reaches_across() and judge(thread.stitches, path).outcome == :found
    }
  }
}
