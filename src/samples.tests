// Designs for the other tests to share.
import ./design { Coordinate, Corner, Design, Face, Model, Panel }

pub fn millimeters(whole: Int) -> Coordinate { design.Millimeters.units(whole * 1000) }

// Both models are the same size, so only the rule keeps them out of one array.
pub fn models() -> List<Model> {
  [
    Model { id: "M400", watts: 400, width: 1000, length: 1700 },
    Model { id: "M327", watts: 327.55, width: 1000, length: 1700 },
  ]
}

// A level face, so that lengths on it are the same as seen from above.
pub fn flat_face(id: Str, west: Int, south: Int, east: Int, north: Int) -> Face {
  outline: List<Corner> = [
    Corner { x: millimeters(west), y: millimeters(south) },
    Corner { x: millimeters(east), y: millimeters(south) },
    Corner { x: millimeters(east), y: millimeters(north) },
    Corner { x: millimeters(west), y: millimeters(north) },
  ]

  Face { id, pitch: 0.0, azimuth: 180.0, outline }
}

pub fn panel_at(id: Str, x: Int, y: Int) -> Panel {
  Panel {
    id,
    model: "M400",
    x: millimeters(x),
    y: millimeters(y),
    tilt: 0.0,
    azimuth: 180.0,
    orientation: :portrait,
  }
}

// These panels, on a level roof that's 30 m square.
pub fn on_flat_roof(panels: [Panel]) -> Design {
  Design { models: models(), faces: [flat_face("roof", 0, 0, 30_000, 30_000)], panels }
}
