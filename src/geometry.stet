// Flat geometry in whole micrometers.

// A design reaches 10 km from its origin, and the steepest slope stretches that less than tenfold.
pub type Micrometers = Int where -100_000_000_000 <= it <= 100_000_000_000

pub data Point { x: Micrometers, y: Micrometers }
pub Point is Ordered

pub fn nearest(micrometers: F64) -> Int {
  micrometers.round().to_int() else panic("a design's lengths and angles are bounded")
}

// Its ends are in order, so it's the same whichever way it was drawn.
pub data Line { from: Point, to: Point }
pub Line is Ordered

// The line from each corner to the next.
pub fn lines(outline: [Point]) -> List<Line> {
  List.filled_by(outline.size, at => {
    (corner, next) = (outline[at], outline[(at + 1) % outline.size])
    if corner < next { Line { from: corner, to: next } } else { Line { from: next, to: corner } }
  })
}

// 1 if the point is to the line's left, -1 if it's to the right, and 0 if it's in line.
pub fn Line.side_of(self, point: Point) -> Int {
  if is_left_of(point, @from, @to) { 1 } else if is_left_of(point, @to, @from) { -1 } else { 0 }
}

// A point on the line between two neighboring outlines is in just one of them.
pub fn encloses(outline: [Point], point: Point) -> Bool {
  // Nothing outside the box around the corners is inside the outline.
  claim if result {
    outline.any(corner => corner.x <= point.x) and outline.any(corner => corner.x >= point.x)
  }

  claim if result {
    outline.any(corner => corner.y <= point.y) and outline.any(corner => corner.y >= point.y)
  }

  var is_inside = false
  for i, from in outline {
    // From west of the box, each side that passes the point's level counts, and they come in pairs.
    invariant if outline.size > 0 and outline.all(corner => corner.x > point.x) {
      reached = outline[if i == outline.size { 0 } else { i }]
      is_inside == ((outline[0].y <= point.y) != (reached.y <= point.y))
    }

    to = outline[(i + 1) % outline.size]
    (low, high) = if from.y < to.y { (from, to) } else { (to, from) }
    if low.y <= point.y < high.y and is_left_of(point, low, high) { is_inside = not is_inside }
  }

  is_inside
}

// Whether the point is on the outline itself.
pub fn touches(outline: [Point], point: Point) -> Bool {
  for i, from in outline {
    to = outline[(i + 1) % outline.size]
    is_in_box = min(from.x, to.x) <= point.x <= max(from.x, to.x)
      and min(from.y, to.y) <= point.y <= max(from.y, to.y)
    if is_in_box and not is_left_of(point, from, to) and not is_left_of(point, to, from) {
      return true
    }
  }

  false
}

fn is_left_of(point: Point, from: Point, to: Point) -> Bool {
  i128(to.x - from.x) * (point.y - from.y) > i128(to.y - from.y) * (point.x - from.x)
}
