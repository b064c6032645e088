import ./design { EdgeKind }
import ./houses { sloping }
import ./samples { on_flat_roof }

// The sides of a face with these edges, each as its edges' positions. An edge in brackets has no
// length. The last corner is the highest by a meter or more.
fn sides_of(edges: Str) -> List<List<Int>> {
  var corners = List<(Int, Int, EdgeKind)>(), x = 0
  for word in edges.words() {
    corners.push(
      (
        x * 1000,
        x * x * 1000,
        EdgeKind.from_name(word.trim_chars(brackets)) else panic("it's a kind"),
      )
    )
    if not word.starts_with("(") { x += 1 }
  }

  sides_on(sloping("south", corners))
}

// `highest_center` is the highest panel's, in micrometers up the slope.
fn sides_on(given: design.Face, highest_center: Int = 0) -> List<List<Int>> {
  face = layout.of(design.Design { ..on_flat_roof([]), faces: [given] }).faces[0]
  sides(face, highest_center).map(side => side.map(line => {
    face.edges.find_where(edge => edge.line == line) else panic("it's one of the edges")
  }))
}

const brackets = ascii_set("()")

test "a side is every edge from an eave to a ridge, either way, and wherever the outline starts" {
  expect sides_of("eave rake ridge rake") == [[1], [3]]
  expect sides_of("hip ridge ridge wall parapet eave eave rake") == [[3, 4], [7, 0]]
}

test "what runs between two eaves or two ridges isn't a side, and nor is their corner" {
  expect sides_of("eave wall eave rake ridge valley ridge") == [[3]]
  expect sides_of("eave ridge ridge").is_empty() and sides_of("ridge rake wall rake").is_empty()
}

test "with no ridge, a side is the rakes, hips and valleys from an eave to the top" {
  pieces = sloping("south", [
    (0, 0, :eave),
    (6000, 0, :rake),
    (6000, 1000, :valley),
    (5000, 2000, :hip),
    (3000, 5000, :hip),
    (0, 1000, :rake),
  ])
  expect sides_on(pieces) == [[5, 4], [1, 2, 3]]
}

test "a run that meets a wall, a parapet or an eave below the top isn't a side" {
  stop: EdgeKind = each(:wall, :parapet, :eave)
  face = sloping("south", [
    (0, 0, :eave),
    (6000, 0, :rake),
    (6000, 1000, stop),
    (5000, 1000, :wall),
    (5000, 5000, :wall),
    (0, 5000, :rake),
  ])
  expect sides_on(face) == [[5]]
}

test "a side ends at the first top corner, and none starts at the top" {
  top: EdgeKind = each(:rake, :eave)
  face = sloping("south", [
    (0, 0, :eave),
    (6000, 0, :rake),
    (6000, 4960, :hip),
    (4000, 5000, top),
    (2000, 5000, :valley),
    (0, 4960, :rake),
  ])
  expect sides_on(face) == [[5], [1]]
}

test "the top takes in just 50 mm seen from above, at any pitch, whichever way the face looks" {
  (pitch, azimuth) = (each(0.0, 30.0, 80.0), each(0.0, 90.0, 180.0, 270.0, 360.0))
  (origin, is_past) = (each(0, 9_900_000), each(false, true))
  corners: List<(Int, Int, EdgeKind)> = [
    (0, 0, :eave),
    (6000, 0, :rake),
    (6000, 4950, :wall),
    (0, 5000, :rake),
  ]
  var outline = corners.map(((across, up, edge)) => {
    (x, y) = samples.from_above(origin + across, origin + up, 0.0, azimuth)
    design.Corner { x, y, edge }
  })

  if is_past {
    (east, north) = samples.from_above(0, 1, 0.0, azimuth)
    outline[3].x += design.Millimeters.units(east.units / 1000)
    outline[3].y += design.Millimeters.units(north.units / 1000)
  }

  expected: List<List<Int>> = if is_past { [[3]] } else { [[3], [1]] }
  expect sides_on(design.Face { id: "shed", pitch, azimuth, outline }) == expected
}

test "an edge of no length doesn't make a side, end one or keep it from an eave" {
  expect sides_of("eave rake (eave) hip ridge (rake) eave") == [[1, 3]]
  expect sides_of("eave (wall) hip (ridge) (eave) rake wall") == [[2, 5]]
  expect sides_of("wall (eave) rake hip").is_empty() and sides_of("(eave) (hip) (hip)").is_empty()
}

// A level face with a wing. The wing's ridge climbs from 1000 to 1200.
fn winged(top: EdgeKind) -> design.Face {
  face = sloping("south", [
    (0, 0, :eave),
    (9000, 0, :rake),
    (9000, 1000, :ridge),
    (6000, 1200, :rake),
    (6000, 4000, top),
    (0, 4000, :rake),
  ])
  design.Face { ..face, pitch: 0.0 }
}

test "a ridge is part of a side if both its ends are below the highest center, and else ends it" {
  expect sides_on(winged(:ridge), 1_200_001) == [[1, 2, 3], [5]]
  expect sides_on(winged(:ridge), 1_200_000) == [[1], [5]]
}

test "if every ridge is low, a side is the rakes, hips and valleys from an eave to the top" {
  expect sides_on(winged(:wall), 1_200_001) == [[5]]
  expect sides_on(winged(:wall), 1_200_000) == [[1], [3, 4, 5]]
}
