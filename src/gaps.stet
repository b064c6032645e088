// Measures the gap between two convex shapes, or a shape and an oval, and never overstates it.
//
// Looking along any one direction, the gap between two shapes is at most their true distance, and
// along the best direction it's equal. So a poorly chosen direction can only make a gap smaller.
import ./geometry { Point }
import ./regions { Bounds }

part proofs/gaps

// How many micrometers rounding may have moved one shape relative to the other, each way.
pub data Slack { x: u8, y: u8 }

pub const no_slack = Slack { x: 0, y: 0 }

// Directions are scaled to this, so that their products with coordinates fit in an Int.
const scale = 10_000_000

type Component = Int where -scale <= it <= scale

// Its length is rounded up.
pub data Direction { x: Component, y: Component, length: Int }
  where 1 <= length <= 2 * scale, x * x + y * y <= length * length

// A shape's corners in order. Two of them make a line.
pub type Shape = List<Point> where it.size >= 2

// The line from each corner to the next.
pub fn sides(corners: [Point]) -> List<Shape> {
  claim result.size == corners.size
  claim every at, side in result { side == side_of(corners, at) }

  List.filled_by(corners.size, at => [corners[at], corners[(at + 1) % corners.size]])
}

pub spec fn side_of(corners: [Point], at: Int) -> [Point] {
  if not 0 <= at < corners.size { return [] }
  [corners[at], corners[if at + 1 == corners.size { 0 } else { at + 1 }]]
}

// There's an empty strip between the shapes that's `distance` wide, even after the slack.
// `apart_means_no_nearer` shows what that means for their points.
pub spec fn are_apart(a: [Point], b: [Point], slack: Slack, distance: Int) -> Bool {
  distance <= 0 or any direction: Direction { separates(direction, a, b, slack, distance) }
}

pub spec fn separates(
  direction: Direction,
  a: [Point],
  b: [Point],
  slack: Slack,
  distance: Int,
) -> Bool {
  every p in a {
    every q in b {
      direction.along(q) - direction.along(p)
        >= distance * direction.length + direction.margin(slack)
    }
  }
}

fn Direction.along(self, point: Point) -> Int { @x * point.x + @y * point.y }

fn Direction.margin(self, slack: Slack) -> Int { @x.abs() * slack.x + @y.abs() * slack.y }

// The gap between two convex shapes, in micrometers, rounded down. For shapes that overlap, it's
// minus the depth of the overlap.
pub fn between(a: Shape, b: Shape, slack: Slack) -> Int {
  claim are_apart(a, b, slack, result)

  var widest = gap_along(Direction { x: 1, y: 0, length: 1 }, a, b, slack)
  for direction in candidates(a, b) { widest = max(widest, gap_along(direction, a, b, slack)) }
  widest
}

// The wider of the gaps along x and along y. It's quick, and never more than the true gap, even if
// a shape isn't convex.
pub fn between_boxes(a: Shape, b: Shape) -> Int {
  claim are_apart(a, b, no_slack, result)

  var widest = Int.min_value()
  for (x, y) in [(1, 0), (-1, 0), (0, 1), (0, -1)] {
    widest = max(widest, gap_along(Direction { x, y, length: 1 }, a, b, no_slack))
  }

  widest
}

// The widest pipe's radius is 5 m, and the steepest slope stretches that less than tenfold.
type Radius = Int where 1 <= it <= 50_000_000

// An ellipse whose axes run along x and y.
pub data Oval { center: Point, across: Radius, up: Radius }

// As `are_apart`. `oval_apart_means_no_nearer` shows what it means for the oval's points.
pub spec fn is_apart_from_oval(a: [Point], oval: Oval, slack: Slack, distance: Int) -> Bool {
  distance <= 0 or any direction: Direction {
    any reach: Int {
      oval.stays_within(direction, reach)
        and separates_center(direction, a, oval.center, reach, slack, distance)
    }
  }
}

// The rim goes no farther than that past the center, as `Direction.along` measures.
spec fn Oval.stays_within(self, direction: Direction, reach: Int) -> Bool {
  (x, y) = (direction.x * @across, direction.y * @up)
  reach >= 0 and x * x + y * y <= reach * reach
}

// The strip ends `reach` short of the center.
spec fn separates_center(
  direction: Direction,
  a: [Point],
  center: Point,
  reach: Int,
  slack: Slack,
  distance: Int,
) -> Bool {
  every p in a {
    direction.along(center) - reach - direction.along(p)
      >= distance * direction.length + direction.margin(slack)
  }
}

fn Oval.reach(self, direction: Direction) -> Int {
  claim @stays_within(direction, result)

  (x, y) = (direction.x * @across, direction.y * @up)
  squared = i128(x) * x + i128(y) * y
  var root: Size = geometry.nearest((F64(x) * F64(x) + F64(y) * F64(y)).sqrt().floor())
  while i128(root) * root < squared { root += 1 }
  root
}

// As `between`, for a convex shape and an oval.
pub fn to_oval(a: Shape, oval: Oval, slack: Slack) -> Int {
  claim is_apart_from_oval(a, oval, slack, result)

  // The shortest line is square to a side, or runs from a corner and is square to the rim.
  vectors = square_to_sides(a) + a.map(corner => oval.way_from(corner))
  var widest = oval_gap_along(Direction { x: 1, y: 0, length: 1 }, a, oval, slack)
  for direction in vectors.filter_map(((x, y)) => direction_of(x, y)) {
    widest = max(widest, oval_gap_along(direction, a, oval, slack))
  }

  widest
}

fn oval_gap_along(direction: Direction, a: Shape, oval: Oval, slack: Slack) -> Int {
  claim is_apart_from_oval(a, oval, slack, result)

  a_ends = a.map(corner => direction.along(corner)).max() else panic("a shape has corners")
  rim_starts = direction.along(oval.center) - oval.reach(direction)
  (rim_starts - a_ends - direction.margin(slack)).floor_div(direction.length)
}

// Which way the oval lies from a point, looking square at the nearest part of its rim. There's no
// simple formula, so this halves a quarter turn until the rim that faces that way is straight
// ahead.
fn Oval.way_from(self, point: Point) -> (Int, Int) {
  (east, north) = (@center.x - point.x, @center.y - point.y)
  (across, up) = (F64(@across), F64(@up))
  var low = 0, high = scale
  while high - low > 1 {
    middle = (low + high) / 2
    (x, y) = (F64(scale - middle), F64(middle))
    length = (x * across * x * across + y * up * y * up).sqrt()
    rim_x = F64(east.abs()) - x * across * across / length
    rim_y = F64(north.abs()) - y * up * up / length
    if rim_y * x > rim_x * y { low = middle } else { high = middle }
  }

  (if east < 0 { low - scale } else { scale - low }, if north < 0 { -low } else { low })
}

// Something that a panel is measured against.
pub type Figure = straight(Shape) | round(Oval)

pub spec fn is_apart_from_figure(a: [Point], figure: Figure, slack: Slack, distance: Int) -> Bool {
  match figure {
    :straight(shape) => are_apart(a, shape, slack, distance)
    :round(oval) => is_apart_from_oval(a, oval, slack, distance)
  }
}

// As `between`, so the figure has to be convex.
pub fn to_figure(a: Shape, figure: Figure, slack: Slack) -> Int {
  claim is_apart_from_figure(a, figure, slack, result)

  match figure {
    :straight(shape) => between(a, shape, slack)
    :round(oval) => to_oval(a, oval, slack)
  }
}

// An outline needn't be convex, so it's measured side by side. An oval is measured whole.
pub fn Figure.convex_parts(self) -> List<Figure> {
  match self {
    :straight(corners) => sides(corners).map(side => Figure.straight(side))
    :round(_) => [self]
  }
}

fn figure_gap_along(direction: Direction, a: Shape, figure: Figure, slack: Slack) -> Int {
  claim is_apart_from_figure(a, figure, slack, result)

  match figure {
    :straight(shape) => gap_along(direction, a, shape, slack)
    :round(oval) => oval_gap_along(direction, a, oval, slack)
  }
}

fn Oval.bounds(self) -> Bounds {
  Bounds {
    west: @center.x - @across,
    south: @center.y - @up,
    east: @center.x + @across,
    north: @center.y + @up,
  }
}

spec fn is_around(box: Bounds, figure: Figure) -> Bool {
  match figure {
    :straight(shape) => every corner in shape { box.holds(corner) }
    :round(oval) => box == oval.bounds()
  }
}

// More than `between` loses by rounding its directions, even at the ends of the largest design. A
// quick gap is made less by this, so that it never takes the place of one that's measured in full.
pub const allowance = 100_000

// A shape and the box around it, for measuring it against many others.
pub type Boxed { pub readonly shape: Shape, box: Bounds }
  claim every corner in @shape { @box.holds(corner) }

pub fn Boxed.new(shape: Shape) -> Boxed { Boxed { shape, box: Bounds.around(shape) } }

// One of those others.
pub type Target { pub readonly figure: Figure, box: Bounds }
  claim is_around(@box, @figure)

pub fn Target.new(figure: Figure) -> Target {
  box = match figure {
    :straight(shape) => Bounds.around(shape)
    :round(oval) => oval.bounds()
  }

  Target { figure, box }
}

// What's wholly inside an outline is near none of its sides, so no gap shows it. An oval needs no
// such test, since it's measured as a solid.
pub fn Target.encloses(self, point: Point) -> Bool {
  claim result == (@figure is :straight(corners) and geometry.encloses(corners, point))

  @box.holds(point) and @figure is :straight(corners) and geometry.encloses(corners, point)
}

// As `between_boxes`, so the figure needn't be convex.
pub fn Boxed.box_gap_to(self, other: Target, slack: Slack) -> Int {
  claim is_apart_from_figure(@shape, other.figure, slack, result)

  proof boxes_keep_apart(@shape, @box, other.figure, other.box, slack)
  across = max(other.box.west - @box.east, @box.west - other.box.east)
  up = max(other.box.south - @box.north, @box.south - other.box.north)
  max(across - slack.x, up - slack.y)
}

// The gap as `to_figure` gives it, unless a quicker look shows that it's `enough` or more. It
// doesn't say how deep an overlap with an oval is.
pub fn Boxed.gap_to(self, other: Target, slack: Slack, enough: Int) -> Int {
  claim is_apart_from_figure(@shape, other.figure, slack, result)

  var widest = @box_gap_to(other, slack) - allowance
  if widest >= enough { return widest }

  // This is the shortest way from one box to the other.
  x = max(other.box.west - @box.east, 0) + min(other.box.east - @box.west, 0)
  y = max(other.box.south - @box.north, 0) + min(other.box.north - @box.south, 0)
  if direction_of(x, y) is some(direction) {
    widest = max(widest, figure_gap_along(direction, @shape, other.figure, slack) - allowance)
  }

  if widest >= enough { widest } else { max(widest, to_figure(@shape, other.figure, slack)) }
}

fn gap_along(direction: Direction, a: Shape, b: Shape, slack: Slack) -> Int {
  claim separates(direction, a, b, slack, result)

  var a_ends = direction.along(a[0]), b_starts = direction.along(b[0])
  for at, corner in a {
    invariant every done in a[..at] { direction.along(done) <= a_ends }

    a_ends = max(a_ends, direction.along(corner))
  }

  for at, corner in b {
    invariant every done in b[..at] { direction.along(done) >= b_starts }

    b_starts = min(b_starts, direction.along(corner))
  }

  (b_starts - a_ends - direction.margin(slack)).floor_div(direction.length)
}

// The shortest line between two convex shapes is square to a side, or joins two corners.
fn candidates(a: Shape, b: Shape) -> List<Direction> {
  var vectors = square_to_sides(a) + square_to_sides(b)
  for p in a {
    for q in b { vectors.push((q.x - p.x, q.y - p.y)) }
  }

  vectors.filter_map(((x, y)) => direction_of(x, y))
}

fn square_to_sides(shape: Shape) -> List<(Int, Int)> {
  var vectors = List<(Int, Int)>()
  for i, from in shape {
    to = shape[(i + 1) % shape.size]
    vectors.extend([(to.y - from.y, from.x - to.x), (from.y - to.y, to.x - from.x)])
  }

  vectors
}

fn direction_of(east: Int, north: Int) -> Direction? {
  longer = max(east.abs(), north.abs())
  if longer == 0 { return none }
  (x, y) = (east * scale / longer, north * scale / longer)
  Direction { x, y, length: (x * x + y * y - 1).isqrt() + 1 }
}
