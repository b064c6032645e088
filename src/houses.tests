// Small houses for the tests that run the whole command. Lengths are in millimeters.
import ./design { Corner, Design, EdgeKind, Face, Model, Obstruction, Panel, Position }
import ./samples { box, flat_face, millimeters, panel_at }

pub fn of(faces: [Face], panels: [Panel]) -> Design {
  Design { models: [Model { id: "M", watts: 400, width: 1134, length: 1722 }], faces, panels }
}

pub fn south() -> Face {
  Face { ..flat_face("south", 0, 0, 10_000, 5000), pitch: 30.0 }
}

pub fn north() -> Face {
  corners =
    outline([(0, 5000, :ridge), (10_000, 5000, :rake), (10_000, 10_000, :eave), (0, 10_000, :rake)])
  Face { id: "north", pitch: 30.0, azimuth: 0.0, outline: corners }
}

// The two sides of a gable roof that's 6 m wide, with its ridge 4 m from the south eave.
pub fn cottage(north_eave: Int = 8000) -> List<Face> {
  back = outline([
    (0, 4000, :ridge),
    (6000, 4000, :rake),
    (6000, north_eave, :eave),
    (0, north_eave, :rake),
  ])
  [Face { ..flat_face("south", 0, 0, 6000, 4000), pitch: 30.0 }, Face { ..north(), outline: back }]
}

// It straddles the ridge between south and north.
pub fn with_chimney(face: Face) -> Face {
  chimney = obstruction("chimney", box(2400, 4400, 3000, 5600))
  Face { ..face, obstructions: [chimney] }
}

// It stands in the middle of south.
pub fn dormer() -> Face {
  var face = Face { ..flat_face("dormer", 3000, 1000, 6000, 4000), pitch: 10.0 }
  face.outline[2].edge = :wall
  face
}

pub fn outline(corners: [(Int, Int, EdgeKind)]) -> List<Corner> {
  corners.map(((x, y, edge)) => Corner { x: millimeters(x), y: millimeters(y), edge })
}

pub fn obstruction(id: Str, corners: [(Int, Int)]) -> Obstruction {
  Obstruction {
    id,
    outline: corners.map(((x, y)) => Position { x: millimeters(x), y: millimeters(y) }),
  }
}

pub fn pipe(id: Str, x: Int, y: Int, diameter: design.Diameter) -> Obstruction {
  Obstruction { id, x: millimeters(x), y: millimeters(y), diameter }
}

// A string of panels that face south, 20 mm apart. They're named P1, P2 and so on.
pub fn row(count: Size, x: design.Coordinate, y: Int) -> List<Panel> {
  var panels = List.filled_by(count, at => {
    Panel { ..panel_at("P{at + 1}", 0, y), model: "M", x: x + millimeters(at * 1154), tilt: 30.0 }
  })

  for at in 1..count { panels[at - 1].next = panels[at].id }
  panels[count - 1].input = "A"
  panels
}
