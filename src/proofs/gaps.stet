// Shows that `are_apart` means what a tape measure would find.
part of gaps

// The point (x / total, y / total).
pub spec data Mean { x: Int, y: Int, total: Int }

// Each point of a convex shape is a weighted mean of its corners.
pub spec fn mean(corners: [Point], weights: [Size]) -> Mean {
  if corners.size == 0 or weights.size == 0 { return Mean { x: 0, y: 0, total: 0 } }
  rest = mean(corners[1..], weights[1..])
  Mean {
    x: rest.x + weights[0] * corners[0].x,
    y: rest.y + weights[0] * corners[0].y,
    total: rest.total + weights[0],
  }
}

// No point of one shape is nearer than `distance` to any point of the other, by Pythagoras, for any
// rounding error within the slack. All lengths here are multiplied by the weights' total.
pub proof fn apart_means_no_nearer(
  a: [Point],
  b: [Point],
  slack: Slack,
  distance: Int,
  a_weights: [Size],
  b_weights: [Size],
  error_x: Int,
  error_y: Int,
) {
  spec p = mean(a, a_weights)
  spec q = mean(b, b_weights)
  spec x = q.x - p.x + error_x
  spec y = q.y - p.y + error_y

  require are_apart(a, b, slack, distance), distance > 0, p.total == q.total, p.total > 0
  require error_x.abs() <= slack.x * p.total, error_y.abs() <= slack.y * p.total

  claim x * x + y * y >= (distance * p.total) * (distance * p.total)

  prove every direction: Direction {
    if separates(direction, a, b, slack, distance) {
      x * x + y * y >= (distance * p.total) * (distance * p.total)
    }
  } by {
    spec edge = farthest(direction, a)
    mean_keeps_bound(a, a_weights, direction.x, direction.y, edge)
    mean_keeps_bound(
      b,
      b_weights,
      -direction.x,
      -direction.y,
      -edge - distance * direction.length - direction.margin(slack),
    )
    product_is_bounded(direction.x, error_x, slack.x * p.total)
    product_is_bounded(direction.y, error_y, slack.y * p.total)
    shadow_is_shorter(direction.x, direction.y, direction.length, x, y, distance * p.total)
  }
}

// The point (center.x + x / total, center.y + y / total) is inside the oval, or on its rim.
pub spec fn Oval.holds(self, x: Int, y: Int, total: Int) -> Bool {
  (x * @up) * (x * @up) + (y * @across) * (y * @across)
    <= (@across * @up * total) * (@across * @up * total)
}

// The same, for any point of a shape and any point of an oval.
pub proof fn oval_apart_means_no_nearer(
  a: [Point],
  oval: Oval,
  slack: Slack,
  distance: Int,
  weights: [Size],
  offset_x: Int,
  offset_y: Int,
  error_x: Int,
  error_y: Int,
) {
  spec p = mean(a, weights)
  spec x = oval.center.x * p.total + offset_x - p.x + error_x
  spec y = oval.center.y * p.total + offset_y - p.y + error_y

  require is_apart_from_oval(a, oval, slack, distance), distance > 0, p.total > 0
  require oval.holds(offset_x, offset_y, p.total)
  require error_x.abs() <= slack.x * p.total, error_y.abs() <= slack.y * p.total

  claim x * x + y * y >= (distance * p.total) * (distance * p.total)

  prove every direction: Direction {
    every reach: Int {
      if oval.stays_within(direction, reach)
          and separates_center(direction, a, oval.center, reach, slack, distance) {
        x * x + y * y >= (distance * p.total) * (distance * p.total)
      }
    }
  } by {
    mean_keeps_bound(
      a,
      weights,
      direction.x,
      direction.y,
      direction.along(oval.center) - reach - distance * direction.length - direction.margin(slack),
    )
    rim_keeps_bound(oval, direction, reach, offset_x, offset_y, p.total)
    shadow_is_shorter(direction.x, direction.y, direction.length, x, y, distance * p.total)
  }
}

// Stretching the oval into a circle makes this the Cauchy-Schwarz inequality too.
proof fn rim_keeps_bound(oval: Oval, direction: Direction, reach: Int, x: Int, y: Int, total: Int) {
  require oval.stays_within(direction, reach), oval.holds(x, y, total), total > 0
  claim direction.x * x + direction.y * y >= -reach * total

  dot_is_bounded(
    direction.x * oval.across,
    direction.y * oval.up,
    reach,
    x * oval.up,
    y * oval.across,
    oval.across * oval.up * total,
  )
}

proof fn dot_is_bounded(u: Int, v: Int, first: Int, x: Int, y: Int, second: Int) {
  require first >= 0, u * u + v * v <= first * first
  require second >= 0, x * x + y * y <= second * second
  claim u * x + v * y >= -first * second

  spec dot = u * x + v * y

  // Lagrange's identity, which is why the inequality holds.
  prove (u * u + v * v) * (x * x + y * y) == dot * dot + (u * y - v * x) * (u * y - v * x)
  product_grows(u * u + v * v, first * first, x * x + y * y, second * second)
  prove dot * dot <= (first * second) * (first * second)
  if dot < -first * second { square_grows(first * second + 1, -dot) }
}

// A gap between two boxes is a strip that runs along x or along y.
proof fn boxes_keep_apart(a: [Point], around: Bounds, figure: Figure, box: Bounds, slack: Slack) {
  spec across = max(box.west - around.east, around.west - box.east)
  spec up = max(box.south - around.north, around.south - box.north)
  spec gap = max(across - slack.x, up - slack.y)
  spec east = Direction { x: 1, y: 0, length: 1 }
  spec west = Direction { x: -1, y: 0, length: 1 }
  spec north = Direction { x: 0, y: 1, length: 1 }
  spec south = Direction { x: 0, y: -1, length: 1 }

  require is_around(box, figure), every corner in a { around.holds(corner) }

  claim is_apart_from_figure(a, figure, slack, gap)

  if figure is :round(oval) {
    prove oval.stays_within(east, oval.across) and oval.stays_within(west, oval.across)
    prove oval.stays_within(north, oval.up) and oval.stays_within(south, oval.up)
  }
}

spec fn farthest(direction: Direction, corners: [Point]) -> Int {
  claim every corner in corners { direction.along(corner) <= result }
  claim corners.size == 0 or any corner in corners { direction.along(corner) == result }

  if corners.size == 0 { return 0 }
  if corners.size == 1 { return direction.along(corners[0]) }
  max(direction.along(corners[0]), farthest(direction, corners[1..]))
}

proof fn mean_keeps_bound(corners: [Point], weights: [Size], x: Int, y: Int, bound: Int) {
  spec point = mean(corners, weights)

  require every corner in corners { x * corner.x + y * corner.y <= bound }

  claim x * point.x + y * point.y <= bound * point.total

  if corners.size > 0 and weights.size > 0 {
    mean_keeps_bound(corners[1..], weights[1..], x, y, bound)
  }
}

proof fn product_is_bounded(factor: Int, error: Int, bound: Int) {
  require -bound <= error <= bound
  claim factor * error >= -max(factor, -factor) * bound
}

// The Cauchy-Schwarz inequality: (x, y) is at least as long as its shadow along (u, v).
proof fn shadow_is_shorter(u: Int, v: Int, length: Int, x: Int, y: Int, shadow: Int) {
  require length >= 1, u * u + v * v <= length * length
  require shadow >= 0, u * x + v * y >= shadow * length
  claim x * x + y * y >= shadow * shadow

  spec dot = u * x + v * y

  // Lagrange's identity, which is why the inequality holds.
  prove (u * u + v * v) * (x * x + y * y) == dot * dot + (u * y - v * x) * (u * y - v * x)
  square_grows(shadow * length, dot)
  prove (length * length) * (x * x + y * y) >= (u * u + v * v) * (x * x + y * y)
  prove (length * length) * (x * x + y * y) >= (length * length) * (shadow * shadow)
}

proof fn product_grows(a: Int, more_a: Int, b: Int, more_b: Int) {
  require 0 <= a <= more_a, 0 <= b <= more_b
  claim a * b <= more_a * more_b
}

proof fn square_grows(low: Int, high: Int) {
  require 0 <= low <= high
  claim low * low <= high * high
}
