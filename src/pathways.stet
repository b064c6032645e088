// The sides of a face that firefighters could climb.
import ./arrays
import ./gaps { Shape }
import ./layout { Edge, Face }

// Each side is the lines of its edges.
pub fn sides(face: Face) -> List<List<Shape>> {
  corners = face.plan.corners
  edges = arrays.positions(corners.size)
    .filter(at => corners[at] != corners[(at + 1) % corners.size])
    .map(at => face.edges[at])
  if edges.any(edge => edge.kind is :ridge) {
    from_eave_to_ridge(edges)
  } else {
    beside_eaves(edges)
  }
}

// The outline may meet either of them first.
fn from_eave_to_ridge(edges: [Edge]) -> List<List<Shape>> {
  stops = arrays.positions(edges.size).filter(at => edges[at].kind is :eave | :ridge)
  var runs = List<List<Shape>>()
  for i, from in stops {
    to = stops[(i + 1) % stops.size]
    between = (to - from - 1).floor_mod(edges.size)
    if edges[from].kind == edges[to].kind or between == 0 { continue }
    runs.push(List.filled_by(between, step => edges[(from + 1 + step) % edges.size].line))
  }

  runs
}

fn beside_eaves(edges: [Edge]) -> List<List<Shape>> {
  var found = List<List<Shape>>()
  for at, edge in edges {
    adjoins_eave = [at - 1, at + 1].any(next => edges[next.floor_mod(edges.size)].kind is :eave)
    if adjoins_eave and edge.kind is :rake | :hip | :valley { found.push([edge.line]) }
  }

  found
}
