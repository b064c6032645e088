// The part of a design that's inside an outline, seen from above.
import ./geometry { Line, Point }

// A box that's square to the compass.
pub data Bounds { west: Int, south: Int, east: Int, north: Int }

pub fn Bounds.around(points: [Point]) -> Bounds {
  require points.size >= 1

  var box = Bounds { west: points[0].x, south: points[0].y, east: points[0].x, north: points[0].y }
  for point in points {
    box = Bounds {
      west: min(box.west, point.x),
      south: min(box.south, point.y),
      east: max(box.east, point.x),
      north: max(box.north, point.y),
    }
  }

  box
}

pub fn Bounds.grown(self, by: Int) -> Bounds {
  Bounds { west: @west - by, south: @south - by, east: @east + by, north: @north + by }
}

pub fn Bounds.meets(self, other: Bounds) -> Bool {
  @west <= other.east and other.west <= @east and @south <= other.north and other.south <= @north
}

pub fn Bounds.is_near(self, line: Line) -> Bool { @meets(Bounds.around([line.from, line.to])) }

pub data Region { corners: List<Point>, bounds: Bounds, border: List<Line> }

// Where an outline runs back along itself, as in a slit, it has no border.
pub fn of_face(corners: [Point]) -> Region {
  require corners.size >= 1

  var border = List<Line>()
  lines = geometry.lines(corners).filter(line => line.from != line.to)
  for _, in_line in lines.group_by(line => course(line)) {
    // The border starts or stops at each end, so a stretch that's drawn twice drops out.
    for ends in in_line.flat_map(line => [line.from, line.to]).sorted().chunks(2) {
      if ends[0] != ends[1] { border.push(Line { from: ends[0], to: ends[1] }) }
    }
  }

  Region { corners, bounds: Bounds.around(corners), border }
}

// It's the same for all the parts of one endless line.
fn course(line: Line) -> (Int, Int, i128) {
  (east, north) = (line.to.x - line.from.x, line.to.y - line.from.y)
  steps = east.gcd(north)
  (x, y) = (east / steps, north / steps)
  (x, y, i128(x) * line.from.y - i128(y) * line.from.x)
}

pub fn Region.encloses(self, point: Point) -> Bool { geometry.encloses(@corners, point) }
