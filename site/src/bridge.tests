fn bird(x: Int, y: Int, heading: Int) -> Bird { Bird { at: Point { x, y }, heading } }

// A bend of 20 allows 15 degrees either way, and a bend of 80 allows 45.
expect leads_to(bird(0, 0, 15), bird(90, 0, 345), 20)
expect not leads_to(bird(0, 0, 16), bird(90, 0, 0), 20)
expect not leads_to(bird(0, 0, 0), bird(90, 0, 344), 20)
expect leads_to(bird(0, 0, 45), bird(90, 0, 315), 80)

// Birds that are too far apart, side by side, beak to beak or in the other order don't line up.
expect leads_to(bird(0, 0, 0), bird(112, 0, 0), 20)
expect not leads_to(bird(0, 0, 0), bird(113, 0, 0), 20)
expect not leads_to(bird(0, 0, 0), bird(0, 90, 0), 80)
expect not leads_to(bird(0, 0, 0), bird(90, 0, 180), 80)
expect not leads_to(bird(90, 0, 0), bird(0, 0, 0), 80)
expect not leads_to(bird(0, 0, 0), bird(0, 0, 0), 80)

// Each step of this zigzag is 20 degrees off level, so it turns by 40.
fn zigzag() -> List<Bird> {
  List.filled_by(17, i => bird(20 + 85 * i, 400 + 31 * (i % 2), 0))
}

// It keeps every rule but one, since all of its birds are parallel.
expect is_chain(zigzag(), 40) and bends_by(zigzag(), 40) and not is_bridge(zigzag(), 40)

fn flying(headings: [Int]) -> List<Bird> { headings.map(heading => bird(0, 0, heading)) }

expect not has_long_band(flying([0, 2, 359, 1, 80]))
expect has_long_band(flying([0, 2, 359, 1, 11]))
expect not has_long_band(flying([0, 2, 359, 1, 12]))
expect has_long_band(flying([90, 340, 350, 0, 10, 20, 90]))
expect not has_long_band(flying([0, 0, 0, 0, 80, 80, 80, 80])) and not has_long_band([])

// This wave's steps go level, 40 degrees down, level, and 40 degrees up.
fn wave() -> List<Bird> {
  List.filled_by(19, i => {
    (x, y, heading) = [(7, 400, 340), (92, 400, 20), (161, 458, 20), (246, 458, 340)][i % 4]
    bird(x + 308 * (i / 4), y, heading)
  })
}

expect is_bridge(wave(), 40)
expect is_bridge(wave(), 36) and is_bridge(wave(), 44)
expect not is_bridge(wave(), 35) and not is_bridge(wave(), 45)
expect not is_bridge(wave(), 50)
expect not is_bridge(wave()[1..], 40)
expect not is_bridge(wave()[..18], 40)
expect not is_bridge([], 40)

test "one bird that's missing or turned breaks a bridge" {
  at = each(1..18)
  var birds = wave()
  birds[at].heading = 90
  expect not is_bridge(birds, 40)
  _ = birds.remove(at)
  expect not is_bridge(birds, 40)
}
