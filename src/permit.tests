import random
import ./design { Corner, Design, EdgeKind }
import ./roof_model
import ./roofs
import ./samples { from_above, limits, on_flat_roof, pictured, wired }

// What a generated panel really is.
data Spot { face: Text, model: Text, row: Int, column: Int }
data Roof { given: Design, spots: Map<Text, Spot> }

const face_corners: List<(Int, Int, EdgeKind)> = [
  (-4000, -9000, :eave),
  (4000, -9000, :rake),
  (4000, 0, :ridge),
  (-4000, 0, :rake),
]

// A gable roof of any pitch and direction. Each face has a grid of 4 by 6 with gaps in it, whose
// panels are of two models, and are nudged by up to 10 mm.
fn gable_roof(seed: u32, odd_share: F64 = 0.15) -> Roof {
  var rng = random.new(seed), spots = Map<Text, Spot>()
  var given = Design { models: samples.models(), faces: [], panels: [] }
  (pitch, heading) = (rng.float() * 60.0, rng.float() * 180.0)
  for (face, azimuth) in [("front", heading), ("back", heading + 180.0)] {
    outline = face_corners.map(((across, up, edge)) => {
      (x, y) = from_above(across, up, pitch, azimuth)
      Corner { x, y, edge }
    })

    given.faces.push(design.Face { id: face, pitch, azimuth, outline })
    for at in 0..24 {
      if rng.chance(odd_share) { continue }
      spot = Spot {
        face,
        model: if rng.chance(odd_share) { "M327" } else { "M400" },
        row: at / 6,
        column: at % 6,
      }

      across = -2550 + spot.column * 1020 + rng.between(-10, 10)
      (x, y) = from_above(across, -1800 - spot.row * 1720 + rng.between(-10, 10), pitch, azimuth)
      id = "{face}{at}"
      given.panels.push(design.Panel {
        id,
        model: spot.model,
        x,
        y,
        tilt: pitch,
        azimuth,
        orientation: :portrait,
      })

      spots[id] = spot
    }
  }

  Roof { given, spots }
}

test "each array's record describes the panels that are really there" (seed: u32) {
  roof = gable_roof(seed)
  records = of(layout.of(roof.given), limits, :mm)
  var listed = List<Text>()
  for array in records.arrays {
    first = roof.spots.get(array.panel_ids[0][0]) else panic("it's one of the panels")
    expect array.panel_ids.size == array.rows
    for row, ids in array.panel_ids {
      expect ids.size == array.columns
      for column, id in ids {
        expect roof.spots.get(id) == Spot {
          face: array.face,
          model: array.model,
          row: first.row + row,
          column: first.column + column,
        }

        listed.push(id)
      }
    }
  }

  expect listed.sorted() == roof.spots.keys().sorted()
  expect records.panels == listed.size
  for face in records.faces {
    spots = roof.spots.values().filter(spot => spot.face == face.id)
    expect face.panels == spots.size
    expect face.watts.units == spots.sum(spot => if spot.model == "M400" { 40_000 } else { 32_755 })
  }

  expect records.faces.sum(face => face.watts) == records.watts
}

test "a full face is one array, at any pitch and direction" (seed: u32) {
  given = gable_roof(seed, odd_share: 0.0).given
  records = of(layout.of(given), limits, :mm)
  expect records.arrays.map(array => (array.rows, array.columns)) == [(4, 6), (4, 6)]
}

test "the order of the export's panels doesn't change the permit" (seed: u32) {
  var given = gable_roof(seed).given, rng = random.new(seed)
  before = of(layout.of(given), limits, :mm)
  rng.shuffle(edit given.panels)
  expect of(layout.of(given), limits, :mm) == before
}

test "a wiring group has its strings' models, watts and arrays" {
  panels = wired(pictured("##o/##o"), "a3>a2>a1>X b1>b2>b3>X")
  records = of(layout.of(on_flat_roof(panels)), limits, :mm)
  expect records.wiring_groups == [
    WiringRecord {
      id: "W1",
      input: "X",
      strings: 2,
      panels_per_string: 3,
      each_string: [ModelCount { model: "M400", count: 2 }, ModelCount { model: "M327", count: 1 }],
      watts: 2255.10,
      arrays: ["A1", "A2"],
      panel_ids: [["a3", "a2", "a1"], ["b1", "b2", "b3"]],
    },
  ]
}

// A plain model in three dimensions, which shares no geometry with the program.
type Place = [F64; 3]

// The point of the face that's above these millimeters east and north. The ridge is at height 0.
fn on_roof(face: design.Face, east: F64, north: F64) -> Place {
  downhill = east * face.azimuth.to_radians().sin() + north * face.azimuth.to_radians().cos()
  [east, north, -downhill * face.pitch.to_radians().tan()]
}

fn length_between(a: Place, b: Place) -> F64 {
  [0, 1, 2].sum(axis => (a[axis] - b[axis]).powi(2)).sqrt()
}

// The distance from a point to the line through two others.
fn distance_to_line(point: Place, from: Place, to: Place) -> F64 {
  share = [0, 1, 2].sum(axis => (point[axis] - from[axis]) * (to[axis] - from[axis]))
    / length_between(from, to).powi(2)
  (length_between(point, from).powi(2) - (share * length_between(from, to)).powi(2)).sqrt()
}

// Each panel is square to the edges, so its clearance is its center's, less half of its size.
fn true_clearance(face: design.Face, panel: design.Panel, kind: EdgeKind) -> F64 {
  center = on_roof(face, F64(panel.x), F64(panel.y))
  var nearest = F64.infinity()
  for at, from in face.outline {
    if from.edge != kind { continue }
    to = face.outline[(at + 1) % 4]
    nearest = min(
      nearest,
      distance_to_line(
        center,
        on_roof(face, F64(from.x), F64(from.y)),
        on_roof(face, F64(to.x), F64(to.y)),
      ),
    )
  }

  nearest - if kind is :rake { 500.0 } else { 850.0 }
}

test "a clearance is the true one, rounded down, at any pitch and direction" (seed: u32) {
  given = gable_roof(seed).given
  for array in of(layout.of(given), limits, :mm).arrays {
    face =
      given.faces.first_where(face => face.id == array.face) else panic("it's one of the faces")
    panels = given.panels.filter(panel => array.panel_ids.any(row => row.has(panel.id)))
    expect array.clearances.map(clearance => clearance.edge) == [EdgeKind.eave, :ridge, :rake]
    for clearance in array.clearances {
      truth = panels.map(panel => true_clearance(face, panel, clearance.edge)).min()
        else panic("an array has a panel")

      // The slack and the rounding of directions may take a few micrometers more.
      expect truth - 1.01 < F64(clearance.distance) <= truth
    }
  }
}

test "so it is with hips, notches and turned racks, in either unit" (seed: u32, unit: Unit) {
  var rng = random.new(seed)
  given = roofs.draw(edit rng)
  outline = roof_model.outline_of(given.faces[0])
  step = if unit is :mm { 1000 } else { 25_400 }
  for array in of(layout.of(given), limits, unit).arrays {
    var truths = Map<EdgeKind, F64>()
    for panel in given.panels.filter(panel => array.panel_ids.any(row => row.has(panel.id))) {
      for at, corner in given.faces[0].outline {
        edit truth = truths.get_or_insert(corner.edge, F64.infinity())
        truth = min(
          truth,
          roof_model.distance(roof_model.beneath(given, panel), roof_model.side_of(outline, at)),
        )
      }
    }

    expect array.clearances.map(clearance => clearance.edge)
      == EdgeKind.all.filter(kind => truths.has(kind))
    for clearance in array.clearances {
      truth = truths.get(clearance.edge) else panic("the face has that kind of edge")
      roof_model.expect_rounded_down(
        clearance.distance * step,
        step,
        truth,
        roof_model.longest_side(outline),
      )
    }
  }
}

// Each panel is in one string or is told as unwired, and strings that are alike share a group.
pub fn expect_true_wiring(given: Design, records: Permit) {
  told = records.notes.filter(note => note.kind is :unwired).map(note => note.text).join(" ")
  strings = records.wiring_groups.flat_map(group => group.panel_ids)
  for panel in given.panels {
    is_wired = panel.next is not none
      or panel.input is not none
      or given.panels.any(other => other.next == panel.id)
    expect strings.sum(ids => ids.count(id => id == panel.id)) == if is_wired { 1 } else { 0 }
    expect told.count(panel.id) == if is_wired { 0 } else { 1 }
  }

  for at, group in records.wiring_groups {
    expect group.id == "W{at + 1}"
    ids = group.panel_ids.flat_map(string => string)
    reached = records.arrays.filter(array => array.panel_ids.any(row => row.any(id => ids.has(id))))
    expect group.arrays == reached.map(array => array.id)
    expect records.wiring_groups.count(
      other => (other.input, other.each_string) == (group.input, group.each_string)
    ) == 1
    expect (group.input is none)
      == records.notes.any(note => note.text.starts_with("{group.id} reaches no"))
  }
}

test "each panel is in one string's record, or else the clerk is told that it isn't wired" (
  seed: u32,
) {
  var rng = random.new(seed), given = roofs.draw_building(edit rng)
  records = of(layout.of(given), limits, :mm)
  expect_true_wiring(given, records)
  rng.shuffle(edit given.panels)
  expect of(layout.of(given), limits, :mm) == records
}
