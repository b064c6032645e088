// Small houses, and the rows and blocks of panels that go on them. Lengths are in millimeters.
import ./design { Coordinate, Corner, Design, EdgeKind, Face, Model, Obstruction, Panel, Position }
import ./samples { box, flat_face, from_above, millimeters, panel_at }
import ./slopes { Slope }

pub const wide = Model { id: "M", watts: 400, width: 1134, length: 1722 }
pub const narrow = Model { id: "M400", watts: 400, width: 1000, length: 1700 }

pub fn of(faces: [Face], panels: [Panel]) -> Design {
  Design { models: [wide, narrow], faces, panels }
}

pub fn south() -> Face {
  Face { ..flat_face("south", 0, 0, 10_000, 5000), pitch: 30.0 }
}

pub fn north() -> Face {
  corners =
    outline([(0, 5000, :ridge), (10_000, 5000, :rake), (10_000, 10_000, :eave), (0, 10_000, :rake)])
  Face { id: "north", pitch: 30.0, azimuth: 0.0, outline: corners }
}

// The two sides of a gable roof that's 6 m wide, with its ridge 4 m from the south eave.
pub fn cottage(north_eave: Int = 8000) -> List<Face> {
  back = outline([
    (0, 4000, :ridge),
    (6000, 4000, :rake),
    (6000, north_eave, :eave),
    (0, north_eave, :rake),
  ])
  [Face { ..flat_face("south", 0, 0, 6000, 4000), pitch: 30.0 }, Face { ..north(), outline: back }]
}

// It straddles the ridge between south and north.
pub fn with_chimney(face: Face) -> Face {
  chimney = obstruction("chimney", box(2400, 4400, 3000, 5600))
  Face { ..face, obstructions: [chimney] }
}

// It stands in the middle of south.
pub fn dormer() -> Face {
  var face = Face { ..flat_face("dormer", 3000, 1000, 6000, 4000), pitch: 10.0 }
  face.outline[2].edge = :wall
  face
}

// One side of a gable roof, with its ridge 4 m from its eave.
pub fn pitched(id: Str, west: Int, east: Int, obstructions: [Obstruction] = []) -> Face {
  Face { ..flat_face(id, west, 0, east, 4000), pitch: 30.0, obstructions }
}

// A face of any shape that looks south.
pub fn sloping(id: Str, corners: [(Int, Int, EdgeKind)], pitch: F64 = 30.0) -> Face {
  Face { id, pitch, azimuth: 180.0, outline: outline(corners) }
}

// A design with one level face, which is 9 m wide and 7 m deep.
pub fn bungalow(panels: [Panel], obstructions: [Obstruction] = []) -> Design {
  of([Face { ..flat_face("S", 0, 0, 9000, 7000), obstructions }], panels)
}

pub fn behind_parapets(id: Str, west: Int, south: Int, east: Int, north: Int) -> Face {
  var face = flat_face(id, west, south, east, north)
  for edit corner in face.outline { corner.edge = :parapet }
  face
}

pub fn outline(corners: [(Int, Int, EdgeKind)]) -> List<Corner> {
  corners.map(((x, y, edge)) => Corner { x: millimeters(x), y: millimeters(y), edge })
}

pub fn obstruction(id: Str, corners: [(Int, Int)]) -> Obstruction {
  Obstruction {
    id,
    outline: corners.map(((x, y)) => Position { x: millimeters(x), y: millimeters(y) }),
  }
}

pub fn pipe(id: Str, x: Int, y: Int, diameter: design.Diameter) -> Obstruction {
  Obstruction { id, x: millimeters(x), y: millimeters(y), diameter }
}

// One string of panels that face south, to the input A. They're named P1, P2 and so on.
pub fn strung(model: Model, centers: [(Coordinate, Int)], tilt: F64 = 30.0) -> List<Panel> {
  var panels = List.filled_by(centers.size, at => {
    (x, y) = centers[at]
    Panel { ..panel_at("P{at + 1}", 0, y), model: model.id, x, tilt }
  })

  for at in 1..panels.size { panels[at - 1].next = panels[at].id }
  panels[centers.size - 1].input = "A"
  panels
}

// Such a string, going east with 20 mm between its panels.
pub fn row(model: Model, count: Size, x: Coordinate, y: Int, tilt: F64 = 30.0) -> List<Panel> {
  step = model.width.units / 100 + 20
  strung(model, List.filled_by(count, at => (x + millimeters(at * step), y)), tilt)
}

// An exact block, in reading order. `left` and `top` are where its first panel is, along its slope.
pub fn block(
  id: Str,
  rows: Int,
  columns: Int,
  slope: Slope,
  left: Int,
  top: Int,
  gap: Int = 20,
  model: Model = wide,
) -> List<Panel> {
  (across, down) = (model.width.units / 100 + gap, model.length.units / 100 + gap)
  List.filled_by(rows * columns, at => {
    (x, y) =
      from_above(left + at % columns * across, top - at / columns * down, slope.tilt, slope.azimuth)
    Panel {
      ..panel_at("{id}{at}", 0, 0),
      model: model.id,
      x,
      y,
      tilt: slope.tilt,
      azimuth: slope.azimuth,
    }
  })
}

pub fn level(azimuth: F64) -> Slope { Slope { tilt: 0.0, azimuth } }

pub fn moved(panels: [Panel], east: Int, north: Int) -> List<Panel> {
  panels.map(panel => Panel {
    ..panel,
    x: panel.x + millimeters(east),
    y: panel.y + millimeters(north),
  })
}

// Makes each panel a string by itself.
pub fn each_to_input(panels: [Panel]) -> List<Panel> {
  panels.map(panel => Panel { ..panel, next: none, input: "I" })
}
