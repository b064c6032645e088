import ./design { EdgeKind }
import ./houses
import ./samples { on_flat_roof }

// The sides of a face with these edges, each as its edges' positions. An edge in brackets has no
// length.
fn sides_of(edges: Str) -> List<List<Int>> {
  var corners = List<(Int, Int, EdgeKind)>(), x = 0
  for word in edges.words() {
    corners.push(
      (x, x * x, EdgeKind.from_name(word.trim_chars(brackets)) else panic("it's a kind"))
    )
    if not word.starts_with("(") { x += 1 }
  }

  given = design.Face { ..houses.south(), outline: houses.outline(corners) }
  face = layout.of(design.Design { ..on_flat_roof([]), faces: [given] }).faces[0]
  sides(face).map(side => side.map(line => {
    face.edges.find_where(edge => edge.line == line) else panic("it's one of the edges")
  }))
}

const brackets = ascii_set("()")

test "a side is every edge from an eave to a ridge, either way, and wherever the outline starts" {
  expect sides_of("eave rake ridge rake") == [[1], [3]]
  expect sides_of("hip ridge ridge wall parapet eave eave rake") == [[3, 4], [7, 0]]
}

test "what runs between two eaves or two ridges isn't a side, and nor is their corner" {
  expect sides_of("eave wall eave rake ridge valley ridge") == [[3]]
  expect sides_of("eave ridge ridge").is_empty() and sides_of("ridge rake wall rake").is_empty()
}

test "with no ridge, a side is one rake, hip or valley that adjoins an eave" {
  expect sides_of("eave hip hip") == [[1], [2]]
  expect sides_of("valley wall rake hip eave rake eave") == [[0], [3], [5]]
  expect sides_of("eave wall rake parapet").is_empty()
}

test "an edge of no length doesn't make a side, end one or keep it from an eave" {
  expect sides_of("eave rake (eave) hip ridge (rake) eave") == [[1, 3]]
  expect sides_of("eave (wall) hip wall (ridge) (eave) rake wall") == [[2]]
}
