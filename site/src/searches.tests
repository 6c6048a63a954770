// Two searches that look for the bridge from the birds' places alone, without their headings.
import ./bridge { Bend }
import ./geometry { Point, angle_between }
import ./helpers/skies { each_bend, skies }
import ./helpers/threads { traced }
import ./sky { Sky }
import ./verdict { judge }

data Chain { places: List<Point>, sharpest_turn: Int }

fn is_gentler(a: Chain, b: Chain) -> Bool { a.sharpest_turn < b.sharpest_turn }

// The chain of neighbors from bank to bank whose sharpest turn is the gentlest.
fn gentlest_chain(places: [Point]) -> List<Point> {
  var open = Heap<Chain>(), followed = Set<(Point, Point)>()
  for start in places.filter(place => place.x <= 70) {
    for next in neighbors(start, places) {
      open.push(Chain { places: [start, next], sharpest_turn: 0 }, is_gentler)
    }
  }

  loop {
    chain = open.pop(is_gentler) else panic("the bridge is one such chain")
    [.., previous, last] = chain.places else panic("a chain begins with two places")
    if last.x >= 1330 { return chain.places }
    if followed.has((previous, last)) { continue }
    followed.add((previous, last))
    for next in neighbors(last, places) {
      turn = angle_between(previous.direction_to(last), last.direction_to(next))
      sharpest_turn = max(chain.sharpest_turn, turn)
      open.push(Chain { places: chain.places + [next], sharpest_turn }, is_gentler)
    }
  }
}

fn neighbors(place: Point, places: [Point]) -> List<Point> {
  places.filter(other => other != place and other.is_within(112, place))
}

// Sorting hides which birds come first in the list.
fn places_in(dealt: Sky) -> List<Point> {
  dealt.birds.map(bird => bird.at).sorted_by(place => (place.x, place.y))
}

// This is where "only direction reveals the bridge" stops, as README.md says. Its birds' places lie
// on a curve, and at a gentle bend a scattered flock seldom has a smoother one.
test "a search for the smoothest chain of places finds gentle bridges, but not sharp ones" {
  set_time_limit(120s)
  (bend, fewest, most): (Bend, Int, Int) =
    each((20, 28, 30), (30, 10, 24), (40, 0, 6), (50, 0, 0), (60, 0, 0), (70, 0, 0), (80, 0, 0))
  var wins = 0
  for dealt in skies(bend, 30) {
    if judge(traced(gentlest_chain(places_in(dealt))), dealt.path()).outcome == :found { wins += 1 }
  }

  expect fewest <= wins <= most
}

// Carries `chain` on to the far bank, by neighbors, with every turn within 4 degrees of `bend`.
fn steady_chain(chain: List<Point>, places: [Point], bend: Bend) -> List<Point>? {
  last = chain[chain.size - 1]
  if last.x >= 1330 { return chain }
  for next in neighbors(last, places) {
    if chain.has(next) { continue }
    if chain is [.., previous, _] {
      turn = angle_between(previous.direction_to(last), last.direction_to(next))
      if (turn - bend).abs() > 4 { continue }
    }

    if steady_chain(chain + [next], places, bend) is some(whole) { return whole }
  }

  none
}

// This records a limit that README.md states. It isn't a rule to keep.
test "a search for places that turn by the sky's bend finds the bridge at every bend" {
  set_time_limit(120s)
  bend = each_bend()
  for dealt in skies(bend, 10) {
    places = places_in(dealt)
    starts = places.filter(place => place.x <= 70)
    chains = starts.filter_map(start => steady_chain([start], places, bend))
    expect judge(traced(chains[0]), dealt.path()).outcome == :found
  }
}
