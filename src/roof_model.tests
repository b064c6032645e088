// Measures a roof with a plain model in three dimensions, which shares no geometry with the
// program. Lengths are in micrometers.
import math { pi }
import ./design { Design, Face, Model, Obstruction, Panel, Position }

// East, north and up.
pub type Place = [F64; 3]

// Along a row, and up the panel's slope.
pub fn sides_of(model: Model, orientation: design.Orientation) -> (Int, Int) {
  (width, length) = (model.width.units * 10, model.length.units * 10)
  if orientation is :portrait { (width, length) } else { (length, width) }
}

fn plus(a: Place, b: Place, times: F64) -> Place {
  [a[0] + b[0] * times, a[1] + b[1] * times, a[2] + b[2] * times]
}

fn minus(a: Place, b: Place) -> Place { plus(a, b, -1.0) }

fn dot(a: Place, b: Place) -> F64 { a[0] * b[0] + a[1] * b[1] + a[2] * b[2] }

fn cross(a: Place, b: Place) -> Place {
  [a[1] * b[2] - a[2] * b[1], a[2] * b[0] - a[0] * b[2], a[0] * b[1] - a[1] * b[0]]
}

pub fn length_between(a: Place, b: Place) -> F64 { dot(minus(a, b), minus(a, b)).sqrt() }

// What's square to a plane, and leans toward its downhill side.
fn normal(tilt: F64, azimuth: F64) -> Place {
  (lean, bearing) = (tilt.to_radians(), azimuth.to_radians())
  [lean.sin() * bearing.sin(), lean.sin() * bearing.cos(), lean.cos()]
}

// The point of the face's plane that's straight above or below a place.
fn dropped(face: Face, place: Place) -> Place {
  up = normal(face.pitch, face.azimuth)
  [place[0], place[1], place[2] - dot(place, up) / up[2]]
}

// Places are measured from the face's first corner.
pub fn on_roof(face: Face, x: design.Coordinate, y: design.Coordinate) -> Place {
  dropped(face, [
    F64(x.units - face.outline[0].x.units),
    F64(y.units - face.outline[0].y.units),
    0.0,
  ])
}

pub fn outline_of(face: Face) -> List<Place> {
  face.outline.map(corner => on_roof(face, corner.x, corner.y))
}

// The part of a face's plane that's straight above or below another face.
pub fn shadow_on(face: Face, other: Face) -> List<Place> {
  other.outline.map(corner => on_roof(face, corner.x, corner.y))
}

pub fn perimeter_of(face: Face, obstruction: Obstruction) -> List<Place> {
  corners = obstruction.outline else panic("it isn't round")
  corners.map(corner => on_roof(face, corner.x, corner.y))
}

// Where a pipe's axis meets a face's plane, and its radius.
fn axis_of(face: Face, pipe: Obstruction) -> (Place, F64) {
  (some(x), some(y), some(diameter)) = (pipe.x, pipe.y, pipe.diameter) else panic("it's round")
  (on_roof(face, x, y), F64(diameter.units) / 2.0)
}

// How far a pipe goes into a shape, or out of it, seen from above. It's negative if it falls short.
pub fn pipe_depth(face: Face, pipe: Obstruction, shape: [Place], is_inward: Bool) -> F64 {
  (center, radius) = axis_of(Face { ..face, pitch: 0.0 }, pipe)
  level: List<Place> = shape.map(place => [place[0], place[1], 0.0])
  to_outline = distance_to_outline(center, level)
  if surrounds(level, center) == is_inward { radius + to_outline } else { radius - to_outline }
}

// The shortest distance along a roof from a convex shape to a pipe, which is 0 if they meet. It
// tries places all around the rim, and then closes in on the best.
fn distance_to_pipe(face: Face, pipe: Obstruction, shape: [Place]) -> F64 {
  if pipe_depth(face, pipe, shape, true) >= 0.0 { return 0.0 }
  (center, radius) = axis_of(face, pipe)
  var best = 0.0, nearest = F64.infinity(), step = pi / 36.0
  for round in 0..25 {
    (middle, count) = (best, if round == 0 { 36 } else { 1 })
    for at in -count..=count {
      bearing = middle + F64(at) * step
      rim = dropped(face, plus(center, [bearing.sin(), bearing.cos(), 0.0], radius))
      found = distance_to_outline(rim, shape)
      if found >= nearest { continue }
      best = bearing
      nearest = found
    }

    step /= 2.0
  }

  nearest
}

// The same, to an obstruction of either form.
pub fn distance_to_obstruction(face: Face, obstruction: Obstruction, shape: [Place]) -> F64 {
  if obstruction.outline is none { return distance_to_pipe(face, obstruction, shape) }
  distance(shape, perimeter_of(face, obstruction))
}

// The roof that's beneath a panel, less `inset` on each of the panel's sides.
pub fn beneath(given: Design, panel: Panel, inset: F64 = 0.0) -> List<Place> {
  model = given.models.first_where(model => model.id == panel.model) else panic("it's listed")
  (across, up) = sides_of(model, panel.orientation)
  along_row = normal(90.0, panel.azimuth + 90.0)
  along_column = cross(normal(panel.tilt, panel.azimuth), along_row)
  center = on_roof(given.faces[0], panel.x, panel.y)
  [(1.0, 1.0), (1.0, -1.0), (-1.0, -1.0), (-1.0, 1.0)].map(((side, end)) => {
    on_side = plus(center, along_row, side * (F64(across) / 2.0 - inset))
    dropped(given.faces[0], plus(on_side, along_column, end * (F64(up) / 2.0 - inset)))
  })
}

// Seen from above.
pub fn area_beneath(given: Design, panel: Panel) -> F64 {
  corners = beneath(given, panel)
  turn(corners[0], corners[1], corners[3]).abs()
}

pub fn side_of(shape: [Place], at: Size) -> List<Place> {
  [shape[at], shape[(at + 1) % shape.size]]
}

// Positive if `to` is counterclockwise from `from`, seen from above `center`.
fn turn(center: Place, from: Place, to: Place) -> F64 {
  cross(minus(from, center), minus(to, center))[2]
}

// Adds up the angles that the sides take, seen from the place.
fn surrounds(shape: [Place], place: Place) -> Bool {
  var angle = 0.0
  for at in 0..shape.size {
    [from, to] = side_of(shape, at).map(end => minus(end, place)) else panic("a side has two ends")
    angle += cross(from, to)[2].atan2(from[0] * to[0] + from[1] * to[1])
  }

  shape.size > 2 and angle.abs() > pi
}

// Whether the face is beneath the panel's center.
pub fn is_beneath(face: Face, panel: Panel) -> Bool {
  surrounds(outline_of(face), on_roof(face, panel.x, panel.y))
}

// The distance to the nearest side, from inside the shape or outside it.
pub fn distance_to_outline(place: Place, shape: [Place]) -> F64 {
  sides_around(shape).map(side => distance_to_side(place, side)).min() else panic("it has sides")
}

fn distance_to_side(place: Place, side: [Place]) -> F64 {
  run = minus(side[1], side[0])
  share = (dot(minus(place, side[0]), run) / dot(run, run)).clamp(0.0, 1.0)
  length_between(place, plus(side[0], run, share))
}

// The shortest distance between two shapes on a roof, which is 0 if they meet. Two corners make a
// line.
pub fn distance(a: [Place], b: [Place]) -> F64 {
  if surrounds(a, b[0]) or surrounds(b, a[0]) { return 0.0 }
  var nearest = F64.infinity()
  for i in 0..a.size {
    for j in 0..b.size {
      (p, q) = (side_of(a, i), side_of(b, j))
      if straddles(p, q) and straddles(q, p) { return 0.0 }
      nearest = min(nearest, min(distance_to_side(a[i], q), distance_to_side(b[j], p)))
    }
  }

  nearest
}

fn straddles(side: [Place], line: [Place]) -> Bool {
  turn(line[0], line[1], side[0]) * turn(line[0], line[1], side[1]) < 0.0
}

// Tries every pair of sides. It's exact for corners on the lattice.
pub fn is_tangled(corners: [Position]) -> Bool {
  sides = sides_around(corners.map(corner => [F64(corner.x.units), F64(corner.y.units), 0.0]))
  sides.any(a => sides.any(b => straddles(a, b) and straddles(b, a)))
}

fn sides_around(shape: [Place]) -> List<List<Place>> {
  List.filled_by(shape.size, at => side_of(shape, at))
}

// A place in one of the pieces that two outlines cut a roof into, and which of them it's inside.
pub data Piece { place: Place, is_in_a: Bool, is_in_b: Bool }

// How far east each corner and crossing is, in order.
fn cuts_of(sides: [List<Place>]) -> List<F64> {
  var cuts = sides.map(side => side[0][0])
  for p in sides {
    for q in sides.filter(q => straddles(p, q) and straddles(q, p)) {
      (before, after) = (turn(q[0], q[1], p[0]), turn(q[0], q[1], p[1]))
      cuts.push(p[0][0] + (p[1][0] - p[0][0]) * before / (before - after))
    }
  }

  cuts.sorted_by(east => east)
}

// Cuts the roof into strips at every corner and crossing, and walks north up the middle of each.
// A piece that's under a micrometer wide is this model's own error.
pub fn pieces(a: [Place], b: [Place]) -> List<Piece> {
  sides = sides_around(a) + sides_around(b)
  cuts = cuts_of(sides)
  var found = List<Piece>()
  for strip in 1..cuts.size {
    if cuts[strip] - cuts[strip - 1] < 1.0 { continue }
    east = (cuts[strip - 1] + cuts[strip]) / 2.0
    var met = List<(Place, Bool)>(), is_in_a = false, is_in_b = false
    for at, side in sides {
      if (side[0][0] < east) == (side[1][0] < east) { continue }
      run = minus(side[1], side[0])
      met.push((plus(side[0], run, (east - side[0][0]) / run[0]), at < a.size))
    }

    met.sort_by(((place, _)) => place[1])
    for at in 1..met.size {
      (place, is_of_a) = met[at - 1]
      if is_of_a { is_in_a = not is_in_a } else { is_in_b = not is_in_b }
      run = minus(met[at].0, place)
      if run[1] >= 1.0 {
        found.push(Piece { place: plus(place, run, 0.5), is_in_a, is_in_b })
      }
    }
  }

  found
}

// The area that's inside any of the faces, seen from above. It goes by the same strips.
pub fn area_inside(faces: [Face]) -> F64 {
  outlines = faces.map(face => sides_around(shadow_on(Face { ..faces[0], pitch: 0.0 }, face)))
  cuts = cuts_of(outlines.flat_map(sides => sides))
  var area = 0.0
  for strip in 1..cuts.size {
    east = (cuts[strip - 1] + cuts[strip]) / 2.0
    var spans = List<(F64, F64)>(), done = -F64.infinity()
    for sides in outlines {
      met = sides.filter(side => (side[0][0] < east) != (side[1][0] < east)).map(side => {
        run = minus(side[1], side[0])
        side[0][1] + run[1] * (east - side[0][0]) / run[0]
      })

      for ends in met.sorted_by(north => north).chunks(2) { spans.push((ends[0], ends[1])) }
    }

    for (south, north) in spans.sorted_by(span => span.0) {
      area += max(north - max(south, done), 0.0) * (cuts[strip] - cuts[strip - 1])
      done = max(done, north)
    }
  }

  area
}

// Expects `text` to name each panel that's well over one of the shapes, and none that's clear of
// them all. Even on the steepest rack, 10 mm of a panel covers more than the 1 mm that's let off.
pub fn expect_names_those_over(text: Str, given: Design, shapes: [List<Place>]) {
  for panel in given.panels {
    inset = if text.contains(panel.id) { 0.0 } else { 10_000.0 }
    is_over = shapes.any(shape => distance(beneath(given, panel, inset), shape) == 0.0)
    expect is_over == text.contains(panel.id)
  }
}

// `micrometers` was rounded down to a whole `step`. It may be a little less for the rounding of
// positions and directions, as NOTES.md says, but more only by this model's own error. `reach` is
// the length of the longest edge.
pub fn expect_rounded_down(micrometers: Int, step: Int, truth: F64, reach: F64) {
  expect F64(micrometers) <= truth + 0.001
  expect F64(micrometers + step) > truth - 5.0 - (reach + truth) / 10_000_000.0
}

pub fn longest_side(shape: [Place]) -> F64 {
  var longest = 0.0
  for at, corner in shape {
    longest = max(longest, length_between(corner, side_of(shape, at)[1]))
  }

  longest
}
