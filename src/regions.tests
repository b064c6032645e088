fn points(corners: [(Int, Int)]) -> List<Point> { corners.map(((x, y)) => Point { x, y }) }

// Lengths are in micrometers.
fn box(west: Int, south: Int, east: Int, north: Int) -> List<Point> {
  points([(west, south), (east, south), (east, north), (west, north)])
}

fn roof() -> Region { of_face(box(0, 0, 90_000, 90_000)) }

fn hole() -> List<Point> { box(30_000, 30_000, 60_000, 60_000) }

// A slit leads from the first corner to the hole.
fn holed_roof() -> Region {
  of_face(roof().corners + [roof().corners[0]] + hole() + [hole()[0]])
}

test "1 mm reaches past a face or overlaps it, and less doesn't" {
  by = each(-1, 0, 999, 1000)
  expect of_obstruction(box(-by, 0, 5000, 5000)).reaches_past(roof()) == (by == 1000)
  expect of_obstruction(box(-5000, 0, by, 5000)).overlaps(roof()) == (by == 1000)
}

test "a face's own outline overlaps it, and doesn't reach past it" {
  same = of_obstruction(roof().corners)
  expect same.overlaps(roof()) and not same.reaches_past(roof())
}

test "what fills a hole or covers it reaches past the face, and what's across the slit doesn't" {
  expect of_obstruction(hole()).reaches_past(holed_roof())
  expect not of_obstruction(hole()).overlaps(holed_roof())
  expect of_obstruction(box(20_000, 20_000, 70_000, 70_000)).reaches_past(holed_roof())
  expect not of_obstruction(box(5000, 5000, 20_000, 20_000)).reaches_past(holed_roof())
}

test "a sharp corner of a face overlaps what it pokes 1 mm into" {
  sharp = of_face(points([(0, 0), (90_000, 5000), (0, 10_000)]))
  expect of_obstruction(box(89_000, 0, 99_000, 10_000)).overlaps(sharp)
}

test "an obstruction with no width, or no size at all, is still somewhere" {
  cable = of_obstruction(box(-5000, 5000, 5000, 5000))
  expect cable.reaches_past(roof()) and cable.overlaps(roof())
  expect of_obstruction(box(1000, 5000, 1000, 5000)).overlaps(roof())
}

test "a face with no area isn't overlapped, even by what's all around it" {
  flat = of_face(points([(4000, 3000), (3000, 3000), (4000, 3000)]))
  expect not of_obstruction(box(0, 0, 9000, 9000)).overlaps(flat)
}
