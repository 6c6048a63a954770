import ./geometry { Point }

fn row(y: Int, step: Int) -> List<Bird> {
  List.filled_by(8, i => Bird { at: Point { x: 200 + i * step, y }, heading: 0 })
}

expect blends_in(row(200, 100) + row(500, 100), 8)
expect blends_in(row(200, 102) + row(500, 100), 8)
expect not blends_in(row(200, 104) + row(500, 100), 8)
expect not blends_in(row(200, 96) + row(500, 100), 8)
expect not blends_in(row(200, 100), 8)

// Two rows that are 80 apart are like the rungs and rails of a ladder.
fn ladder(y: Int, step: Int) -> List<Bird> { row(y, step) + row(y + 80, step) }

expect elbow_room(row(200, 100), ladder(200, 100)) == 80.0
expect crowding(row(200, 100), ladder(200, 100)) == 2.75
expect crowding(row(200, 100) + row(0, 75), row(200, 100) + row(0, 75)) == 1.75
expect steps(row(200, 100)[..3]) == [100.0, 100.0]

expect neighbor_distances(ladder(200, 100)).sorted()
  == List.filled(8, 80.0) + List.filled(14, 100.0)

test "a bridge stands out if only its nearest birds are unusually far" {
  in_pairs = List.filled_by(8, i => {
    Bird { at: Point { x: 200 + 100 * i - 10 * (i % 2), y: 500 }, heading: 0 }
  })

  birds = row(200, 100) + in_pairs
  expect crowding(birds[..8], birds) == crowding(birds[8..], birds)
  expect is_alike(mean(steps(birds[..8])), mean(neighbor_distances(birds[8..])))
  expect not blends_in(birds, 8)
}

test "a bridge stands out if only its steps are unusual" {
  birds = ladder(200, 110) + ladder(500, 110)
  expect elbow_room(birds[..8], birds) == elbow_room(birds[8..], birds)
  expect crowding(birds[..8], birds) == crowding(birds[8..], birds)
  expect not blends_in(birds, 8)
}

test "a bridge stands out if only its number of neighbors is unusual" {
  birds = row(200, 100) + row(500, 100) + row(600, 100)
  expect elbow_room(birds[..8], birds) == elbow_room(birds[8..], birds)
  expect mean(steps(birds[..8])) == mean(neighbor_distances(birds[8..]))
  expect not blends_in(birds, 8)
}
