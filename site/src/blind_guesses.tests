// How often a thread wins if it's drawn without a look at the sky. Each guess here is a row of the
// table in README.md, under the same name.
import random

import ./geometry { Point }
import ./helpers/runs { night_sky_after }
import ./helpers/skies { each_bend }
import ./helpers/threads { lap, paths, traced, traced_pairs }
import ./verdict { judge }

fn wins_of(stitches: [Point], dealt: [List<Point>]) -> Int {
  dealt.count(path => judge(stitches, path).outcome == :found)
}

test "a random line wins fewer than one time in a hundred" {
  var rng = random.new(2), wins = 0
  for path in paths(each_bend(), 6) {
    for guess in 0..100 {
      // These are straight lines, and lines with up to three corners.
      legs = 1 + guess % 4
      var corners = List<Point>()
      for i in 0..=legs {
        corners.push(Point { x: 1400 * i / legs, y: rng.between(100, 740) })
      }

      wins += wins_of(traced(corners), [path])
    }
  }

  expect wins < 6
}

// Bridges of one bend are somewhat alike, so this is a better guess than a random line.
test "tracing another sky's bridge wins fewer than one time in twenty" {
  set_time_limit(120s)
  dealt = paths(each_bend(), 30)
  var wins = 0
  for guess in dealt {
    wins += wins_of(traced(guess), dealt.filter(path => path != guess))
  }

  expect 20 * wins < 30 * 29
}

// Each zigzag is one drag, tuned by a search to win as often as it can. It's named for its shape,
// as seen from left to right.
const rising_zigzag = [
  (101, 488), (67, 643), (58, 696), (257, 658), (241, 624), (199, 585), (222, 478), (374, 582),
  (377, 604), (367, 433), (497, 574), (592, 391), (495, 417), (610, 539), (633, 427), (702, 519),
  (667, 425), (724, 395), (777, 431), (804, 433), (812, 469), (700, 343), (698, 326), (761, 416),
  (655, 435), (824, 381), (834, 374), (816, 305), (929, 422), (900, 281), (1023, 381), (1019, 216),
  (1074, 225), (1145, 390), (1186, 166), (1328, 147), (1313, 233), (1305, 266), (1278, 336),
]

test "the rising zigzag wins at most one time in ten at 70 and 80 degrees" {
  set_time_limit(5m)
  expect wins_of(traced_pairs(rising_zigzag), paths(each(80, 70), 300)) <= 30
}

const broad_zigzag = [
  (-29, 723), (142, 719), (122, 400), (259, 435), (269, 633), (390, 616), (379, 471), (423, 403),
  (529, 561), (515, 559), (592, 556), (584, 346), (766, 383), (704, 539), (789, 562), (859, 492),
  (876, 415), (967, 435), (916, 590), (1056, 563), (1076, 529), (1137, 567), (1170, 625),
  (1196, 713), (1266, 678), (1036, 677), (1107, 627), (1232, 681), (1219, 723), (1257, 655),
  (1240, 607), (1237, 674), (1168, 695), (1260, 667), (1171, 678), (1267, 670), (1205, 693),
  (1292, 663), (1148, 714), (1153, 727), (1171, 709), (1405, 719),
]

// It's tuned to nights 0 to 2047, so it's tried on later ones.
test "the broad zigzag wins at most one night's last sky in ten" {
  set_time_limit(10m)
  last_skies = List.filled_by(800, i => night_sky_after("FFFFFF", number: 2048 + i).path())
  expect wins_of(traced_pairs(broad_zigzag), last_skies) <= 80
}

const lap_and_falling_zigzag = [
  (1403, 855), (1401, -13), (571, -30), (478, -30), (1430, -30), (417, -30), (1430, -3), (-12, -2),
  (-4, 852), (1150, 841), (-30, 846), (-13, 150), (430, 163), (450, 364), (212, 362), (166, 260),
  (235, 248), (620, 240), (556, 418), (644, 456), (791, 423), (882, 592), (922, 584), (779, 437),
  (863, 518), (781, 454), (859, 515), (709, 378), (715, 342), (713, 389), (869, 530), (777, 450),
  (833, 372), (748, 537), (1004, 421), (1030, 553), (1126, 508), (1249, 621), (1264, 688),
  (998, 673),
]

test "the lap and falling zigzag wins at most one time in ten at 65 and 75 degrees" {
  set_time_limit(10m)
  expect wins_of(traced_pairs(lap_and_falling_zigzag), paths(each(65, 75), 500)) <= 50
}

const sagging_zigzag = [
  (-3, 119), (-30, 119), (-28, 653), (-19, 762), (-30, 839), (-30, 860), (97, 858), (-30, 851),
  (-26, 394), (136, 394), (227, 595), (286, 519), (289, 419), (504, 495), (576, 553), (633, 663),
  (745, 643), (598, 650), (629, 665), (749, 637), (472, 694), (335, 650), (396, 564), (630, 649),
  (696, 651), (775, 685), (595, 641), (723, 647), (657, 722), (675, 614), (675, 560), (654, 678),
  (824, 500), (871, 677), (981, 621), (942, 442), (1088, 408), (1091, 582), (1161, 619),
  (1228, 577), (1218, 308),
]

// This is the best guess that's known.
const deep_zigzag = [
  (21, 237), (-30, 230), (-30, 468), (14, 484), (-30, 467), (-30, 331), (162, 396), (142, 500),
  (181, 571), (210, 591), (279, 599), (283, 415), (627, 548), (631, 659), (774, 642), (640, 654),
  (709, 724), (447, 717), (388, 564), (455, 568), (462, 583), (781, 720), (824, 726), (727, 638),
  (634, 669), (741, 639), (625, 649), (738, 647), (633, 663), (851, 542), (937, 685), (997, 658),
  (1010, 636), (960, 463), (1068, 432), (1082, 430), (1127, 606), (1203, 586), (1215, 552),
  (1232, 508), (1229, 483), (1202, 380), (1301, 314),
]

// The deep zigzag's 101 is within chance of the 9.5 in 100 that it wins on 8,000 other skies.
test "the best known guess wins about a tenth of the sharpest skies, and the others win fewer" {
  set_time_limit(10m)
  dealt = paths(80, 1000)
  expect wins_of(traced_pairs(deep_zigzag), dealt) == 101
  expect 70 < wins_of(traced_pairs(broad_zigzag), dealt) < 100
  expect wins_of(traced_pairs(lap_and_falling_zigzag), dealt) < 70
  expect wins_of(traced_pairs(rising_zigzag), dealt) < 70

  // A lap adds nothing.
  expect wins_of(traced_pairs(sagging_zigzag), dealt) == 68
  expect wins_of(traced_pairs(lap[..] + sagging_zigzag), dealt) == 68
}
