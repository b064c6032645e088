// Finds whether an outline crosses itself, without trying every pair of its sides.
//
// This is Shamos and Hoey's sweep. It goes from west to east, and keeps the sides that it's passing
// in order from south to north. Two that cross become neighbors in that order before they cross.
import ./geometry { Line, Point }

// Whether two sides cross at a point that's inside both. Sides that only touch don't count.
pub fn crosses_itself(outline: [Point]) -> Bool {
  sides = geometry.lines(outline).filter(side => side.from != side.to).sorted()

  // At one point, ends have to come before starts, since a side that ends there may be all that
  // parts two that cross there.
  var stops = List<(Point, Bool, Size)>()
  for at, side in sides { stops.extend([(side.from, true, at), (side.to, false, at)]) }
  stops.sort()

  var passing = List<Size>()
  for (_, is_start, side) in stops {
    place = passing.partition_point(other => is_below(sides, other, side))
    if is_start { passing.insert(place, side) } else { _ = passing.remove(place) }
    for upper in [place, place + 1] {
      if 1 <= upper < passing.size and cross(sides[passing[upper - 1]], sides[passing[upper]]) {
        return true
      }
    }
  }

  false
}

// Compares two sides where the later of them starts. If they're in line, the earlier is below.
fn is_below(sides: [Line], a: Size, b: Size) -> Bool {
  if a < b { height_over(sides[a], sides[b]) >= 0 } else { height_over(sides[b], sides[a]) < 0 }
}

fn height_over(earlier: Line, later: Line) -> Int {
  at_start = earlier.side_of(later.from)
  if at_start != 0 { at_start } else { earlier.side_of(later.to) }
}

fn cross(a: Line, b: Line) -> Bool { straddles(a, b) and straddles(b, a) }

fn straddles(a: Line, b: Line) -> Bool { b.side_of(a.from) * b.side_of(a.to) < 0 }
