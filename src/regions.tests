import math { tau }
import random
import ./roofs
import ./samples { box, points }

// Lengths are in micrometers.
fn roof() -> Region { of_face(points(box(0, 0, 90_000, 90_000))) }

fn hole() -> List<Point> { points(box(30_000, 30_000, 60_000, 60_000)) }

// A slit leads from the first corner to the hole.
fn holed_roof() -> Region {
  of_face(roof().corners + [roof().corners[0]] + hole() + [hole()[0]])
}

test "1 mm reaches past a face or overlaps it, and less doesn't" {
  by = each(-1, 0, 999, 1000)
  expect of_obstruction(points(box(-by, 0, 5000, 5000))).reaches_past(roof()) == (by == 1000)
  expect of_obstruction(points(box(-5000, 0, by, 5000))).overlaps(roof()) == (by == 1000)
}

test "a face's own outline overlaps it, and doesn't reach past it" {
  same = of_obstruction(roof().corners)
  expect same.overlaps(roof()) and not same.reaches_past(roof())
}

test "what fills a hole or covers it reaches past the face, and what's across the slit doesn't" {
  expect of_obstruction(hole()).reaches_past(holed_roof())
  expect not of_obstruction(hole()).overlaps(holed_roof())
  expect of_obstruction(points(box(20_000, 20_000, 70_000, 70_000))).reaches_past(holed_roof())
  expect not of_obstruction(points(box(5000, 5000, 20_000, 20_000))).reaches_past(holed_roof())
}

test "a sharp corner of a face overlaps what it pokes 1 mm into" {
  sharp = of_face(points([(0, 0), (90_000, 5000), (0, 10_000)]))
  expect of_obstruction(points(box(89_000, 0, 99_000, 10_000))).overlaps(sharp)
}

test "an obstruction with no width, or no size at all, is still somewhere" {
  cable = of_obstruction(points(box(-5000, 5000, 5000, 5000)))
  expect cable.reaches_past(roof()) and cable.overlaps(roof())
  expect of_obstruction(points(box(1000, 5000, 1000, 5000))).overlaps(roof())
}

test "a face with no area isn't overlapped, even by what's all around it" {
  flat = of_face(points([(4000, 3000), (3000, 3000), (4000, 3000)]))
  expect not of_obstruction(points(box(0, 0, 9000, 9000))).overlaps(flat)
}

fn circle(x: Int, y: Int, diameter: Int) -> Circle { Circle { center: Point { x, y }, diameter } }

test "1 mm of a circle reaches past any side of a face or overlaps it, and less doesn't" {
  by = each(-1, 0, 999, 1000)
  (east, north) = each((1, 0), (-1, 0), (0, 1), (0, -1))
  (inner, outer) = (40_000 + by, 50_000 - by)
  expect circle(45_000 + east * inner, 45_000 + north * inner, 10_000).reaches_past(roof())
    == (by == 1000)
  expect circle(45_000 + east * outer, 45_000 + north * outer, 10_000).overlaps(roof())
    == (by == 1000)
}

test "a circle doesn't overlap a corner that's only in its box" {
  expect not circle(-30_000, -40_000, 101_998).overlaps(roof())
  expect circle(-30_000, -40_000, 102_000).overlaps(roof())
}

test "a circle that's far from a face, or all around it, reaches past it" {
  (far, around) = (circle(500_000, 0, 10_000), circle(-5000, 0, 900_000))
  expect far.reaches_past(roof()) and not far.overlaps(roof())
  expect around.reaches_past(roof()) and around.overlaps(roof())
  expect not around.overlaps(of_face(points([(4000, 3000), (3000, 3000), (4000, 3000)])))
}

test "a circle in a hole or over it reaches past the face, and one across a hairline slit doesn't" {
  expect circle(45_000, 45_000, 30_000).reaches_past(holed_roof())
  expect not circle(45_000, 45_000, 30_000).overlaps(holed_roof())
  expect circle(45_000, 45_000, 80_000).reaches_past(holed_roof())
  expect not circle(15_000, 15_000, 10_000).reaches_past(holed_roof())

  width = each(500, 3000)
  slit = points([(0, 45_000 + width), (70_000, 45_000 + width), (70_000, 45_000), (0, 45_000)])
  slit_roof = of_face(roof().corners + slit)
  expect circle(20_000, each(45_100, 50_000), 30_000).reaches_past(slit_roof) == (width == 3000)
}

// Corners at that distance from the center.
fn ring(center: Point, radius: Int) -> Region {
  of_obstruction(List.filled_by(48, at => {
    turn = F64(at) * tau / 48.0
    moved(center, F64(radius) * turn.cos(), F64(radius) * turn.sin())
  }))
}

test "a circle counts where an outline just inside it does, and not unless one just outside does" (
  seed: u32,
) {
  var rng = random.new(seed)

  // The lattice is shrunk to steps of 10 mm, so that the 1 mm that's let off often decides.
  corners = roofs.draw_on_lattice(edit rng).map(at => (at.x.units / 100, at.y.units / 100))
  face = of_face(points(corners))
  for _ in 0..10 {
    radius = rng.between(5000, if rng.chance(0.8) { 8000 } else { 30_000 })
    round = circle(rng.between(-10_000, 50_000), rng.between(-10_000, 50_000), 2 * radius)
    (inner, outer) = (ring(round.center, radius - 10), ring(round.center, radius + 100))
    expect inner.reaches_past(face) <= round.reaches_past(face) <= outer.reaches_past(face)
    expect inner.overlaps(face) <= round.overlaps(face) <= outer.overlaps(face)
  }
}
