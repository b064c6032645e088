// The part of a design that's inside an outline or a circle, seen from above.
import ./geometry { Line, Point }

// Less than a millimeter is taken for rounding in the export. This is in micrometers, and is just
// under that, so that a float's error can't decide about exactly 1 mm.
const margin = 999.5

// A line this much farther out is still outside a margin after its ends are rounded.
const spare = 2.0

// Even a margin's corners are nearer than this to its line.
const corner_reach = 1500

// A box that's square to the compass.
pub data Bounds { west: Int, south: Int, east: Int, north: Int }

pub fn Bounds.around(points: [Point]) -> Bounds {
  require points.size >= 1
  claim every point in points { result.holds(point) }

  var box = Bounds { west: points[0].x, south: points[0].y, east: points[0].x, north: points[0].y }
  for point in points {
    box = Bounds {
      west: min(box.west, point.x),
      south: min(box.south, point.y),
      east: max(box.east, point.x),
      north: max(box.north, point.y),
    }
  }

  box
}

pub fn Bounds.holds(self, point: Point) -> Bool {
  @west <= point.x <= @east and @south <= point.y <= @north
}

pub fn Bounds.grown(self, by: Int) -> Bounds {
  Bounds { west: @west - by, south: @south - by, east: @east + by, north: @north + by }
}

pub fn Bounds.meets(self, other: Bounds) -> Bool {
  @west <= other.east and other.west <= @east and @south <= other.north and other.south <= @north
}

pub fn Bounds.is_near(self, line: Line) -> Bool { @meets(Bounds.around([line.from, line.to])) }

pub data Region { corners: List<Point>, bounds: Bounds, border: List<Line> }

// Where an outline runs back along itself, as in a slit, it has no border.
pub fn of_face(corners: [Point]) -> Region {
  require corners.size >= 1

  var border = List<Line>()
  lines = geometry.lines(corners).filter(line => line.from != line.to)
  for _, in_line in lines.group_by(line => course(line)) {
    // The border starts or stops at each end, so a stretch that's drawn twice drops out.
    for ends in in_line.flat_map(line => [line.from, line.to]).sorted().chunks(2) {
      if ends[0] != ends[1] { border.push(Line { from: ends[0], to: ends[1] }) }
    }
  }

  Region { corners, bounds: Bounds.around(corners), border }
}

// An obstruction that's drawn with no width, such as a cable, is still in the way.
pub fn of_obstruction(corners: [Point]) -> Region {
  require corners.size >= 1

  Region { corners, bounds: Bounds.around(corners), border: geometry.lines(corners) }
}

// It's the same for all the parts of one endless line.
fn course(line: Line) -> (Int, Int, i128) {
  (east, north) = (line.to.x - line.from.x, line.to.y - line.from.y)
  steps = east.gcd(north)
  (x, y) = (east / steps, north / steps)
  (x, y, i128(x) * line.from.y - i128(y) * line.from.x)
}

pub fn Region.encloses(self, point: Point) -> Bool { geometry.encloses(@corners, point) }

// Whether part of this is 1 mm or more outside the other.
pub fn Region.reaches_past(self, other: Region) -> Bool { @reaches(other, is_inward: false) }

// Whether part of either is 1 mm or more inside the other.
pub fn Region.overlaps(self, other: Region) -> Bool {
  @bounds.meets(other.bounds)
    and (@reaches(other, is_inward: true) or other.reaches(self, is_inward: true))
}

// Whether part of this is clear of the margin around the other's border, on the given side of it.
fn Region.reaches(self, other: Region, is_inward: Bool) -> Bool {
  box = @bounds.grown(corner_reach)
  near = other.border.filter(line => box.is_near(line))
  if near.is_empty() {
    return @border.first() is some(line) and other.encloses(line.from) == is_inward
  }

  for line in @border {
    if clear_points(line, near).any(point => other.encloses(point) == is_inward) { return true }
  }

  // This border never goes there, but it may go all around such a place, as when it's the same as
  // the other's, or covers a hole in it.
  near.flat_map(line => around_margin(line)).any(line => {
    clear_points(line, near).any(point => @encloses(point) and other.encloses(point) == is_inward)
  })
}

pub data Circle { center: Point, diameter: Int }

fn Circle.radius(self) -> F64 { F64(@diameter) / 2.0 }

fn Circle.bounds(self) -> Bounds { Bounds.around([@center]).grown(@diameter.ceil_div(2)) }

// Whether part of this is 1 mm or more outside the region. Then either its center is, or it takes
// in some of the outer rim of the region's margin.
pub fn Circle.reaches_past(self, other: Region) -> Bool {
  box = @bounds().grown(corner_reach)
  near = other.border.filter(line => box.is_near(line))

  // The circle is grown by as much as that rim was, and by half a micrometer for its rounding.
  chords = near
    .flat_map(line => around_margin(line))
    .filter_map(line => part_within(line, @center, @radius() + spare + 0.5))
  ([Line { from: @center, to: @center }] + chords).any(line => {
    clear_points(line, near).any(point => not other.encloses(point))
  })
}

// Whether part of either is 1 mm or more inside the other.
pub fn Circle.overlaps(self, other: Region) -> Bool {
  @bounds().meets(other.bounds)
    and (other.encloses(@center)
      or other.border.any(line => part_within(line, @center, @radius() - margin) is not none))
}

// What an obstruction takes up.
pub type Plan = outlined(Region) | round(Circle)

pub fn Plan.reaches_past(self, face: Region) -> Bool {
  match self {
    :outlined(region) => region.reaches_past(face)
    :round(circle) => circle.reaches_past(face)
  }
}

pub fn Plan.overlaps(self, face: Region) -> Bool {
  match self {
    :outlined(region) => region.overlaps(face)
    :round(circle) => circle.overlaps(face)
  }
}

// The stretch of the line that's no farther than `radius` from the center.
fn part_within(line: Line, center: Point, radius: F64) -> Line? {
  (east, north, length) = heading(line)
  (x, y) = (F64(center.x - line.from.x), F64(center.y - line.from.y))
  (along, aside) = (x * east + y * north, y * east - x * north)
  if aside.abs() > radius { return none }
  half = (radius * radius - aside * aside).sqrt()
  (start, end) = (max(along - half, 0.0), min(along + half, length))
  if start > end { return none }
  Line {
    from: moved(line.from, east * start, north * start),
    to: moved(line.from, east * end, north * end),
  }
}

// The middle of each stretch of the line that's outside the margins of all the sides.
fn clear_points(line: Line, sides: [Line]) -> List<Point> {
  box = Bounds.around([line.from, line.to]).grown(corner_reach)
  var blocked =
    sides.filter_map(side => if box.is_near(side) { in_margin(line, side) } else { none })
  blocked.sort_by(((start, _)) => start)
  blocked.push((1.0, 1.0))

  (east, north) = (F64(line.to.x - line.from.x), F64(line.to.y - line.from.y))
  var points = List<Point>(), done = 0.0
  for (start, end) in blocked {
    middle = (done + start) / 2.0
    if start > done { points.push(moved(line.from, east * middle, north * middle)) }
    done = max(done, end)
  }

  points
}

// Where the line enters and leaves a side's margin, as shares of its length. The margin is a
// rectangle, which goes as far past the side's ends as it does to its left and right.
fn in_margin(line: Line, side: Line) -> (F64, F64)? {
  (east, north, length) = heading(side)
  (x, y) = (F64(line.from.x - side.from.x), F64(line.from.y - side.from.y))
  (run_x, run_y) = (F64(line.to.x - line.from.x), F64(line.to.y - line.from.y))
  along =
    try shares_between(x * east + y * north, run_x * east + run_y * north, -margin, length + margin)
  across = try shares_between(y * east - x * north, run_y * east - run_x * north, -margin, margin)
  (start, end) = (max(along.0, across.0), min(along.1, across.1))
  if start <= end { (start, end) } else { none }
}

// The least and the greatest share, from 0 to 1, for which `start + share * run` is in the range.
fn shares_between(start: F64, run: F64, low: F64, high: F64) -> (F64, F64)? {
  if max(start, start + run) < low or min(start, start + run) > high { return none }
  if run == 0.0 { return (0.0, 1.0) }
  (a, b) = ((low - start) / run, (high - start) / run)
  (max(min(a, b), 0.0), min(max(a, b), 1.0))
}

// The sides of a rectangle that's outside a line's margin, even after its corners are rounded.
fn around_margin(line: Line) -> List<Line> {
  (east, north, _) = heading(line)
  (x, y) = (east * (margin + spare), north * (margin + spare))
  geometry.lines([
    moved(line.from, -x - y, x - y),
    moved(line.to, x - y, x + y),
    moved(line.to, x + y, y - x),
    moved(line.from, y - x, -x - y),
  ])
}

// How far east and north each unit of the line goes, and its length. One of no length runs east.
fn heading(line: Line) -> (F64, F64, F64) {
  (east, north) = (F64(line.to.x - line.from.x), F64(line.to.y - line.from.y))
  length = (east * east + north * north).sqrt()
  if length == 0.0 { (1.0, 0.0, 0.0) } else { (east / length, north / length, length) }
}

fn moved(point: Point, east: F64, north: F64) -> Point {
  Point { x: point.x + geometry.nearest(east), y: point.y + geometry.nearest(north) }
}
