import math { tau }
import random
import ./samples { box, points }

fn square() -> Shape { points(box(0, 0, 1000, 1000)) }

// The gap from the square to a line.
fn to_line(from: (Int, Int), to: (Int, Int), slack: Slack = no_slack) -> Int {
  between(square(), points([from, to]), slack)
}

expect to_line((1500, -9000), (1500, 9000)) == 500
expect to_line((1000, 0), (1000, 1000)) == 0
expect to_line((1300, 1400), (5000, 1400)) == 500  // from corner to corner
expect to_line((3000, 0), (0, 3000)) == 707        // 707.1, from a corner to the middle of the line
expect to_line((500, 1200), (500, 1200)) == 200    // a line of no length
expect to_line((900, -9000), (900, 9000)) == -100

test "slack only counts in the way that it was given" {
  expect to_line((1500, 0), (1500, 1000), Slack { x: 0, y: 2 }) == 500
  expect to_line((1500, 0), (1500, 1000), Slack { x: 2, y: 0 }) == 498
}

test "the most distant shapes don't overflow" {
  far = 100_000_000_000
  gap = between(
    points([(-far, -far), (-far, 1 - far)]),
    points([(far, far), (far, far - 1)]),
    no_slack,
  )
  expect 282_842_600_000 <= gap <= 282_842_712_474
}

// The proofs only say that a gap is never too large. This also says that it isn't too small.
test "the gap between two boxes is their distance, rounded down" (x: i16, y: i16) {
  moved = square().map(corner => Point { x: corner.x + x, y: corner.y + y })
  (across, up) = (Int(x).abs() - 1000, Int(y).abs() - 1000)
  gap = between(square(), moved, no_slack)
  expect between_boxes(square(), moved) == max(across, up)
  if across <= 0 or up <= 0 {
    expect gap == max(across, up)
  } else {
    distance = F64(across * across + up * up).sqrt()
    expect distance - 1.01 <= F64(gap) <= distance
  }
}

// The gap from the square to an oval.
fn to_rim(x: Int, y: Int, across: Radius, up: Radius) -> Int {
  to_oval(square(), Oval { center: Point { x, y }, across, up }, no_slack)
}

expect to_rim(1500, 500, 100, 400) == 400 and to_rim(500, 1500, 100, 400) == 100
expect to_rim(1100, 500, 100, 400) == 0
expect to_rim(1300, 1401, 100, 100) == 400  // 400.8, from a corner
expect to_rim(1050, 500, 100, 400) == -50
expect to_rim(400, 500, 100, 100) == -500     // wholly inside the square
expect to_rim(500, 500, 9000, 9000) <= -9000  // all around it

test "the most distant and the largest oval doesn't overflow" {
  far = 100_000_000_000
  oval = Oval { center: Point { x: far, y: far }, across: 50_000_000, up: 50_000_000 }
  gap = to_oval(points([(-far, -far), (-far, 1 - far)]), oval, no_slack)
  expect 282_792_600_000 <= gap <= 282_792_712_474
}

// A corner is put a known distance straight out from the rim, or in from it, and the rest of its
// shape is farther out.
test "the gap from a corner to any oval is their distance, rounded down" (seed: u32) {
  var rng = random.new(seed)
  across = rng.between(5000, if rng.chance(0.5) { 10_000 } else { 5_000_000 })
  up = across + rng.below(across * 4)
  turn = if rng.chance(0.2) { F64(rng.below(4)) * tau / 4.0 } else { rng.float() * tau }
  (out_x, out_y) = (turn.cos() / F64(across), turn.sin() / F64(up))
  length = (out_x * out_x + out_y * out_y).sqrt()
  distance = rng.between(-1000, if rng.chance(0.5) { 1000 } else { 5_000_000 })
  corners = [(distance, 0), (distance + 900_000, 300_000), (distance + 700_000, -500_000)]
  wedge = corners.map(((out, aside)) => Point {
    x: geometry.nearest(
      F64(across) * turn.cos() + (F64(out) * out_x - F64(aside) * out_y) / length
    ),
    y: geometry.nearest(F64(up) * turn.sin() + (F64(out) * out_y + F64(aside) * out_x) / length),
  })

  // Rounding the corner moves it by less than a micrometer.
  gap = to_oval(wedge, Oval { center: Point { x: 0, y: 0 }, across, up }, no_slack)
  expect distance - 2 <= gap <= distance
}
