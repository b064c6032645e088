// Shows that `are_apart` means what a tape measure would find.
part of gaps

// The point (x / total, y / total).
pub spec data Mean { x: Int, y: Int, total: Int }

// Each point of a convex shape is a weighted mean of its corners.
pub spec fn mean(corners: [Point], weights: [Size]) -> Mean {
  if corners.size == 0 or weights.size == 0 { return Mean { x: 0, y: 0, total: 0 } }
  rest = mean(corners[1..], weights[1..])
  Mean {
    x: rest.x + weights[0] * corners[0].x,
    y: rest.y + weights[0] * corners[0].y,
    total: rest.total + weights[0],
  }
}

// No point of one shape is nearer than `distance` to any point of the other, by Pythagoras, for any
// rounding error within the slack. All lengths here are multiplied by the weights' total.
pub proof fn apart_means_no_nearer(
  a: [Point],
  b: [Point],
  slack: Slack,
  distance: Int,
  a_weights: [Size],
  b_weights: [Size],
  error_x: Int,
  error_y: Int,
) {
  spec p = mean(a, a_weights)
  spec q = mean(b, b_weights)
  spec x = q.x - p.x + error_x
  spec y = q.y - p.y + error_y

  require are_apart(a, b, slack, distance), distance > 0, p.total == q.total, p.total > 0
  require error_x.abs() <= slack.x * p.total, error_y.abs() <= slack.y * p.total

  claim x * x + y * y >= (distance * p.total) * (distance * p.total)

  prove every direction: Direction {
    if separates(direction, a, b, slack, distance) {
      x * x + y * y >= (distance * p.total) * (distance * p.total)
    }
  } by {
    spec edge = farthest(direction, a)
    mean_keeps_bound(a, a_weights, direction.x, direction.y, edge)
    mean_keeps_bound(
      b,
      b_weights,
      -direction.x,
      -direction.y,
      -edge - distance * direction.length - direction.margin(slack),
    )
    product_is_bounded(direction.x, error_x, slack.x * p.total)
    product_is_bounded(direction.y, error_y, slack.y * p.total)
    shadow_is_shorter(direction.x, direction.y, direction.length, x, y, distance * p.total)
  }
}

spec fn farthest(direction: Direction, corners: [Point]) -> Int {
  claim every corner in corners { direction.along(corner) <= result }
  claim corners.size == 0 or any corner in corners { direction.along(corner) == result }

  if corners.size == 0 { return 0 }
  if corners.size == 1 { return direction.along(corners[0]) }
  max(direction.along(corners[0]), farthest(direction, corners[1..]))
}

proof fn mean_keeps_bound(corners: [Point], weights: [Size], x: Int, y: Int, bound: Int) {
  spec point = mean(corners, weights)

  require every corner in corners { x * corner.x + y * corner.y <= bound }

  claim x * point.x + y * point.y <= bound * point.total

  if corners.size > 0 and weights.size > 0 {
    mean_keeps_bound(corners[1..], weights[1..], x, y, bound)
  }
}

proof fn product_is_bounded(factor: Int, error: Int, bound: Int) {
  require -bound <= error <= bound
  claim factor * error >= -max(factor, -factor) * bound
}

// The Cauchy-Schwarz inequality: (x, y) is at least as long as its shadow along (u, v).
proof fn shadow_is_shorter(u: Int, v: Int, length: Int, x: Int, y: Int, shadow: Int) {
  require length >= 1, u * u + v * v <= length * length
  require shadow >= 0, u * x + v * y >= shadow * length
  claim x * x + y * y >= shadow * shadow

  spec dot = u * x + v * y

  // Lagrange's identity, which is why the inequality holds.
  prove (u * u + v * v) * (x * x + y * y) == dot * dot + (u * y - v * x) * (u * y - v * x)
  square_grows(shadow * length, dot)
  prove (length * length) * (x * x + y * y) >= (u * u + v * v) * (x * x + y * y)
  prove (length * length) * (x * x + y * y) >= (length * length) * (shadow * shadow)
}

proof fn square_grows(low: Int, high: Int) {
  require 0 <= low <= high
  claim low * low <= high * high
}
