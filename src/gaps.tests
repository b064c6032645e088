fn shape(corners: [(Int, Int)]) -> Shape { corners.map(((x, y)) => Point { x, y }) }

fn square() -> Shape { shape([(0, 0), (1000, 0), (1000, 1000), (0, 1000)]) }

// The gap from the square to a line.
fn to_line(from: (Int, Int), to: (Int, Int), slack: Slack = no_slack) -> Int {
  between(square(), shape([from, to]), slack)
}

expect to_line((1500, -9000), (1500, 9000)) == 500
expect to_line((1000, 0), (1000, 1000)) == 0
expect to_line((1300, 1400), (5000, 1400)) == 500  // from corner to corner
expect to_line((3000, 0), (0, 3000)) == 707        // 707.1, from a corner to the middle of the line
expect to_line((500, 1200), (500, 1200)) == 200    // a line of no length
expect to_line((900, -9000), (900, 9000)) == -100

test "slack only counts in the way that it was given" {
  expect to_line((1500, 0), (1500, 1000), Slack { x: 0, y: 2 }) == 500
  expect to_line((1500, 0), (1500, 1000), Slack { x: 2, y: 0 }) == 498
}

test "the most distant shapes don't overflow" {
  far = 100_000_000_000
  gap = between(
    shape([(-far, -far), (-far, 1 - far)]),
    shape([(far, far), (far, far - 1)]),
    no_slack,
  )
  expect 282_842_600_000 <= gap <= 282_842_712_474
}

// The proofs only say that a gap is never too large. This also says that it isn't too small.
test "the gap between two boxes is their distance, rounded down" (x: i16, y: i16) {
  moved = square().map(corner => Point { x: corner.x + x, y: corner.y + y })
  (across, up) = (Int(x).abs() - 1000, Int(y).abs() - 1000)
  gap = between(square(), moved, no_slack)
  expect between_boxes(square(), moved) == max(across, up)
  if across <= 0 or up <= 0 {
    expect gap == max(across, up)
  } else {
    distance = F64(across * across + up * up).sqrt()
    expect distance - 1.01 <= F64(gap) <= distance
  }
}
