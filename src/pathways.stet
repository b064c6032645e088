// The sides of a face that firefighters could climb.
import ./arrays
import ./gaps { Shape }
import ./layout { Edge, Face }
import ./lists

// Corners this near the highest are a face's top. It's in micrometers, with a hair to spare so that
// a float's error can't decide about exactly 50 mm.
const top_depth = 50_000.001

// Each side is the lines of its edges. `highest_center` is how far up the slope the highest panel's
// center is.
pub fn sides(face: Face, highest_center: Int) -> List<List<Shape>> {
  corners = face.plan.corners
  kept = lists.positions(corners.size).filter(at => corners[at] != corners[(at + 1) % corners.size])
  edges = kept.map(at => face.edges[at])
  if edges.any(edge => is_high_ridge(edge, highest_center)) {
    from_eave_to_ridge(edges, highest_center)
  } else {
    from_eave_to_top(edges, kept.map(at => face.slope.uphill(corners[at])))
  }
}

// A low ridge, such as a small wing's, doesn't get anyone past the panels.
fn is_high_ridge(edge: Edge, highest_center: Int) -> Bool {
  edge.kind is :ridge and edge.line.any(end => end.y >= highest_center)
}

// The outline may meet either of them first.
fn from_eave_to_ridge(edges: [Edge], highest_center: Int) -> List<List<Shape>> {
  stops = lists.positions(edges.size)
    .filter(at => edges[at].kind is :eave or is_high_ridge(edges[at], highest_center))
  var runs = List<List<Shape>>()
  for i, from in stops {
    to = stops[(i + 1) % stops.size]
    between = (to - from - 1).floor_mod(edges.size)
    if edges[from].kind == edges[to].kind or between == 0 { continue }
    runs.push(List.filled_by(between, step => edges[(from + 1 + step) % edges.size].line))
  }

  runs
}

// `heights` says how far uphill each edge starts.
fn from_eave_to_top(edges: [Edge], heights: [F64]) -> List<List<Shape>> {
  highest_corner = heights.max() else return []
  is_top = heights.map(height => highest_corner - height <= top_depth)
  var runs = List<List<Shape>>()
  for at, edge in edges {
    if edge.kind is not :eave { continue }
    for (corner, step) in [(at, -1), ((at + 1) % edges.size, 1)] {
      if climb(edges, is_top, corner, step) is some(run) { runs.push(run) }
    }
  }

  runs
}

// The run from an eave's corner to the top. A step of 1 follows the outline, and -1 goes against
// it.
fn climb(edges: [Edge], is_top: [Bool], start: Int, step: Int) -> List<Shape>? {
  if is_top[start] { return none }
  var run = List<Shape>(), corner = start
  while not is_top[corner] {
    next = (corner + step).floor_mod(edges.size)
    edge = edges[if step == 1 { corner } else { next }]
    if edge.kind is not :rake | :hip | :valley { return none }
    run.push(edge.line)
    corner = next
  }

  run
}
