import ./samples { points }

fn is_tangled(corners: [(Int, Int)]) -> Bool { crosses_itself(points(corners)) }

test "an outline may repeat its first corner, or have a slit that leads to a hole" {
  square: List<(Int, Int)> = [(0, 0), (9, 0), (9, 9), (0, 9), (0, 0)]
  expect not is_tangled(square)
  expect not is_tangled(square + [(3, 3), (3, 6), (6, 6), (6, 3), (3, 3)])
}

test "a corner may touch a side, but not pass it by a micrometer, however large the outline" {
  far = each(10, 10_000_000_000)
  expect not is_tangled([(-far, -far), (far, far), (0, far), (0, 0), (-far, 0)])
  expect is_tangled([(-far, -far), (far, far), (0, far), (1, 0), (-far, 0)])
}

test "a crossing is found though a corner is at the same point" {
  expect is_tangled([(0, 0), (4, 4), (4, 0), (0, 4), (0, 2), (2, 2), (0, 1)])
}

// Every outline of six corners that can be drawn on a lattice of 3 by 3.
test "the sweep finds what trying every pair of sides would" {
  for code in 0..9.pow(6) {
    outline =
      List.filled_by(6, at => Point { x: code / 9.pow(at) % 3, y: code / 9.pow(at) / 3 % 3 })
    sides = geometry.lines(outline)
    expect crosses_itself(outline) == sides.any(a => sides.any(b => cross(a, b)))
  }
}
