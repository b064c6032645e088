// Checks that panels really stand in the rows and columns of a full rectangle. It shares no code
// with the search in grids.stet, so that one slip can't get into both.
import ./geometry { Point }
import ./grids { Extent, Limits }

// Each row and each column is straight, and each panel is next to the one before it in both. The
// centers are on a slope, by row from the top, and from the left within a row.
pub spec fn is_rectangle(rows: [List<Point>], columns: Int, size: Extent, limits: Limits) -> Bool {
  (every row in rows { row.size == columns })
    and (every row in rows {
      is_straight(row.map(center => Int(center.y)), size.up, limits)
        and is_unbroken(row.map(center => Int(center.x)), size.across, limits)
    })
    and every column in 0..columns {
      is_straight(rows.map(row => Int(row[column].x)), size.across, limits)
        and is_unbroken(rows.map(row => -row[column].y), size.up, limits)
    }
}

// In these two, `side` is a panel's size in the direction that the places are measured in.
pub spec fn is_straight(places: [Int], side: Int, limits: Limits) -> Bool {
  every a in places {
    every b in places { a - b <= limits.tolerance and 2 * (a - b) < side }
  }
}

pub spec fn is_unbroken(places: [Int], side: Int, limits: Limits) -> Bool {
  every i in 1..places.size {
    gap = places[i] - places[i - 1] - side
    -limits.tolerance <= gap <= limits.max_gap and -side < 2 * gap and 4 * gap <= 3 * side
  }
}

// Whatever the options, there's no room for another panel between neighbors, and they aren't one on
// top of the other or corner to corner.
pub proof fn leaves_no_hole(rows: [List<Point>], columns: Int, size: Extent, limits: Limits) {
  require is_rectangle(rows, columns, size, limits)

  claim every row in rows {
    every column in 1..columns {
      (left, right) = (row[column - 1], row[column])
      size.across < 2 * (right.x - left.x) < 4 * size.across
        and -size.up < 2 * (right.y - left.y) < size.up
    }
  }

  claim every row in 1..rows.size {
    every column in 0..columns {
      (above, below) = (rows[row - 1][column], rows[row][column])
      size.up < 2 * (above.y - below.y) < 4 * size.up
        and -size.across < 2 * (above.x - below.x) < size.across
    }
  }
}

pub fn check(rows: [List<Point>], columns: Int, size: Extent, limits: Limits) -> Bool {
  claim if result { is_rectangle(rows, columns, size, limits) }

  if rows.any(row => row.size != columns) { return false }
  for row in rows {
    if not check_straight(row.map(center => Int(center.y)), size.up, limits) { return false }
    if not check_unbroken(row.map(center => Int(center.x)), size.across, limits) { return false }
  }

  for column in 0..columns {
    if not check_straight(rows.map(row => Int(row[column].x)), size.across, limits) { return false }
    if not check_unbroken(rows.map(row => -row[column].y), size.up, limits) { return false }
  }

  true
}

fn check_straight(places: [Int], side: Int, limits: Limits) -> Bool {
  claim result == is_straight(places, side, limits)

  (some(low), some(high)) = (places.min(), places.max()) else return true
  high - low <= limits.tolerance and 2 * (high - low) < side
}

fn check_unbroken(places: [Int], side: Int, limits: Limits) -> Bool {
  claim result == is_unbroken(places, side, limits)

  for i in 1..places.size {
    gap = places[i] - places[i - 1] - side
    if gap < -limits.tolerance or 2 * gap <= -side { return false }
    if gap > limits.max_gap or 4 * gap > 3 * side { return false }
  }

  true
}
