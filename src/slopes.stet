// The angles of a roof face or a panel, and positions along such a slope.
import ./design { Azimuth, Tilt }
import ./gaps { Oval, Shape, Slack }
import ./geometry { Point }
import ./grids { Course, Extent }
import ./regions { Circle }

// Angles that differ by no more than this many degrees count as the same.
const angle_tolerance = 2.0

// A turn this small moves a panel by 1 mm in 57 m.
const least_turn = 0.001

// How far off an azimuth may be if it was rounded to a whole degree.
const azimuth_rounding = 0.5

// Angles are floats, in which two that are written exactly 2 degrees apart may be a hair more.
pub fn is_within_tolerance(difference: F64, tolerance: F64 = angle_tolerance) -> Bool {
  difference.abs() <= tolerance + 1e-9
}

// The azimuth is the compass direction that's downhill.
pub data Slope { tilt: Tilt, azimuth: Azimuth }

// The degrees between two compass directions, the short way round.
pub fn turn_between(a: Azimuth, b: Azimuth) -> F64 { clockwise(a, b).abs() }

// From -180 to 180 degrees.
fn clockwise(from: Azimuth, to: Azimuth) -> F64 {
  turn = to - from
  if turn > 180.0 { turn - 360.0 } else if turn < -180.0 { turn + 360.0 } else { turn }
}

// Whether a panel at this slope would lie flat on a roof. On a level roof it may point any way.
pub fn Slope.lies_on(self, roof: Slope) -> Bool {
  is_within_tolerance(@tilt - roof.tilt)
    and (roof.tilt == 0.0 or is_within_tolerance(turn_between(@azimuth, roof.azimuth)))
}

// Takes a point seen from above to where it is on this slope, to the nearest micrometer. There, x
// runs to the right of someone who stands in front of the slope, and y runs up it.
pub fn Slope.locate(self, plan: Point) -> Point { @locate_unrounded(F64(plan.x), F64(plan.y)) }

fn Slope.locate_unrounded(self, east: F64, north: F64) -> Point {
  (sine, cosine) = (@azimuth.to_radians().sin(), @azimuth.to_radians().cos())
  across = north * sine - east * cosine
  up = -(east * sine + north * cosine) / @tilt.to_radians().cos()
  Point { x: geometry.nearest(across), y: geometry.nearest(up) }
}

// How far a point is against the azimuth, in micrometers seen from above.
pub fn Slope.uphill(self, plan: Point) -> F64 {
  -(F64(plan.x) * @azimuth.to_radians().sin() + F64(plan.y) * @azimuth.to_radians().cos())
}

// This slope, turned to follow the rows that are seen on it, and to follow the columns. A step
// between two blocks misleads only one of those. It's turned no further than rounding would
// explain, so that a staircase doesn't pass for a row.
pub fn Slope.fitted_to(self, course: Course) -> List<Slope> {
  shortening = @tilt.to_radians().cos()
  by_rows = (-F64(course.rows.up) * shortening).atan2(F64(course.rows.right))
  by_columns = F64(course.columns.right).atan2(F64(course.columns.up) * shortening)
  [by_rows, by_columns]
    .map(turn => turn.to_degrees().clamp(-azimuth_rounding, azimuth_rounding))
    .filter(turn => turn.abs() >= least_turn)
    .map(turn => @turned(turn))
}

fn Slope.turned(self, degrees: F64) -> Slope {
  Slope { ..self, azimuth: (@azimuth + degrees + 360.0) % 360.0 }
}

// The part of this roof that's beneath a panel, whose center is seen from above.
pub fn Slope.footprint(self, center: Point, panel: Slope, size: Extent) -> Shape {
  (sine, cosine) = (panel.azimuth.to_radians().sin(), panel.azimuth.to_radians().cos())
  [(-0.5, -0.5), (0.5, -0.5), (0.5, 0.5), (-0.5, 0.5)].map(((across, up)) => {
    right = across * F64(size.across)
    back = up * F64(size.up) * panel.tilt.to_radians().cos()
    @locate_unrounded(
      F64(center.x) - right * cosine - back * sine,
      F64(center.y) + right * sine - back * cosine,
    )
  })
}

// Where an upright pipe goes through this roof. Its radii are rounded up.
pub fn Slope.oval(self, pipe: Circle) -> Oval {
  stretched = F64(pipe.diameter) / 2.0 / @tilt.to_radians().cos()
  Oval {
    center: @locate(pipe.center),
    across: pipe.diameter.ceil_div(2),
    up: geometry.nearest(stretched.ceil()),
  }
}

// How far rounding may move a panel's footprint relative to anything else on this roof. Each point
// moves by half a micrometer and a little float error, so 2 covers a pair of them. A coordinate
// that no sine or cosine scales is exact, which lets a clearance of just 900 be 900 and not 899.
pub fn Slope.slack(self, panel: Slope) -> Slack {
  is_square = is_multiple(@azimuth, 90.0) and is_multiple(panel.azimuth, 90.0)
  is_crosswise = is_multiple(@azimuth, 180.0) != is_multiple(panel.azimuth, 180.0)
  is_x_exact = is_square and (panel.tilt == 0.0 or not is_crosswise)
  is_y_exact = is_square and (panel.tilt == 0.0 or is_crosswise) and @tilt == 0.0
  Slack { x: if is_x_exact { 0 } else { 2 }, y: if is_y_exact { 0 } else { 2 } }
}

fn is_multiple(angle: F64, step: F64) -> Bool { (angle / step).round() * step == angle }

// The median tilt and the median azimuth, of slopes that are close to each other.
pub fn typical(slopes: [Slope]) -> Slope {
  require slopes.size >= 1

  middle = (slopes.size - 1) / 2
  Slope {
    tilt: slopes.sorted_by(slope => slope.tilt)[middle].tilt,
    azimuth: slopes.sorted_by(slope => clockwise(slopes[0].azimuth, slope.azimuth))[middle].azimuth,
  }
}

// Groups the items so that the angles in each group are within the tolerance of each other. The top
// of array_search.stet says how this and the next two are used.
pub fn group_within_tolerance(
  items: [Size],
  slope_of: fn(Size) -> Slope,
  tolerance: F64 = angle_tolerance,
) -> List<List<Size>> {
  split_by_angle(items, tolerance, item => slope_of(item).azimuth)
    .flat_map(group => split_by_angle(group, tolerance, item => slope_of(item).tilt))
}

// Parts items whose angles are alike into groups whose angles vary half as much. That can be
// repeated about a dozen times at most, and then they stay in one group.
pub fn group_by_half_spread(items: [Size], slope_of: fn(Size) -> Slope) -> List<List<Size>> {
  require items.size >= 1

  first = slope_of(items[0])
  turns = items.map(item => clockwise(first.azimuth, slope_of(item).azimuth))
  widest = max(spread(turns), spread(items.map(item => F64(slope_of(item).tilt))))
  if widest < least_turn {
    [copy items]
  } else {
    group_within_tolerance(items, slope_of, widest / 2.0)
  }
}

// Groups the items whose azimuths are the very same. North may be written as 0 or as 360.
pub fn group_by_exact_azimuth(items: [Size], slope_of: fn(Size) -> Slope) -> List<List<Size>> {
  items.group_by(item => ((slope_of(item).azimuth + 360.0) % 360.0).bits()).values()
}

fn spread(angles: [F64]) -> F64 {
  (some(low), some(high)) = (angles.min(), angles.max()) else panic("there's an angle")
  high - low
}

// Splits at the widest gaps, so that one stray angle can't pull part of a cluster away with it.
fn split_by_angle(
  items: [Size],
  tolerance: F64,
  angle_of: fn(Size) -> Azimuth,
) -> List<List<Size>> {
  if items.is_empty() { return [] }
  var circle = items.map(item => (F64(angle_of(item)), item)).sorted_by(entry => entry.0)

  // The circle is opened at its widest gap too, which needn't be at north.
  circle.push((circle[0].0 + 360.0, circle[0].1))
  start = after_widest_gap(circle)
  opened = circle[start..items.size] + circle[..start].map(((angle, item)) => (angle + 360.0, item))

  var groups = List<List<Size>>(), waiting: List<(Int, Int)> = [(0, opened.size)]
  while waiting.pop() is some((from, to)) {
    if is_within_tolerance(opened[to - 1].0 - opened[from].0, tolerance) {
      groups.push(opened[from..to].map(entry => entry.1))
    } else {
      split = from + after_widest_gap(opened[from..to])
      waiting.extend([(split, to), (from, split)])
    }
  }

  groups
}

fn after_widest_gap(sorted: [(F64, Size)]) -> Size {
  require sorted.size >= 2

  var best = 1
  for at in 2..sorted.size {
    if sorted[at].0 - sorted[at - 1].0 > sorted[best].0 - sorted[best - 1].0 { best = at }
  }

  best
}
