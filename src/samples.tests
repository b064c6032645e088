// Designs for the other tests to share.
import ./design { Coordinate, Corner, Design, Face, Model, Panel, Position }
import ./geometry { Point }
import ./grids { Limits }

pub const limits = Limits { tolerance: 50_000, max_gap: 150_000 }

pub fn millimeters(whole: Int) -> Coordinate { design.Millimeters.units(whole * 1000) }

pub fn points(pairs: [(Int, Int)]) -> List<Point> { pairs.map(((x, y)) => Point { x, y }) }

// Its corners run counterclockwise from the south-west.
pub fn box(west: Int, south: Int, east: Int, north: Int) -> List<(Int, Int)> {
  [(west, south), (east, south), (east, north), (west, north)]
}

// Both models are the same size, so only the rule keeps them out of one array.
pub fn models() -> List<Model> {
  [
    Model { id: "M400", watts: 400, width: 1000, length: 1700 },
    Model { id: "M327", watts: 327.55, width: 1000, length: 1700 },
  ]
}

// A level face, so that lengths on it are the same as seen from above.
pub fn flat_face(id: Str, west: Int, south: Int, east: Int, north: Int) -> Face {
  outline: List<Corner> = [
    Corner { x: millimeters(west), y: millimeters(south), edge: :eave },
    Corner { x: millimeters(east), y: millimeters(south), edge: :rake },
    Corner { x: millimeters(east), y: millimeters(north), edge: :ridge },
    Corner { x: millimeters(west), y: millimeters(north), edge: :rake },
  ]

  Face { id, pitch: 0.0, azimuth: 180.0, outline }
}

// A level face of any shape, with a parapet all around.
pub fn level_face(id: Str, corners: [Position]) -> Face {
  outline = corners.map(corner => Corner { x: corner.x, y: corner.y, edge: :parapet })
  Face { id, pitch: 0.0, azimuth: 180.0, outline }
}

pub fn panel_at(id: Str, x: Int, y: Int) -> Panel {
  Panel {
    id,
    model: "M400",
    x: millimeters(x),
    y: millimeters(y),
    tilt: 0.0,
    azimuth: 180.0,
    orientation: :portrait,
  }
}

// These panels, on a level roof that's 30 m square.
pub fn on_flat_roof(panels: [Panel]) -> Design {
  Design { models: models(), faces: [flat_face("roof", 0, 0, 30_000, 30_000)], panels }
}

// Panels 20 mm apart, from a picture whose rows are parted by slashes. # is an M400, o is an M327
// and anything else is a gap. Their ids are a1, a2 and so on, with a letter for each row.
pub fn pictured(picture: Str) -> List<Panel> {
  var panels = List<Panel>()
  for row, line in picture.split('/').list() {
    for column, mark in line.bytes {
      if mark is not '#' | 'o' { continue }
      id = "{Char(u8(97 + row))}{column + 1}"
      panel = panel_at(id, 2000 + column * 1020, 20_000 - row * 1720)
      panels.push(if mark == 'o' { Panel { ..panel, model: "M327" } } else { panel })
    }
  }

  panels
}

// Adds chains such as "a1>a2>X a3>Y", in which X and Y are inverter inputs, as is any one
// capital letter.
pub fn wired(take panels: List<Panel>, chains: Str) -> List<Panel> {
  for chain in chains.words() {
    stops = chain.split('>').list()
    for i in 1..stops.size {
      edit panel = panels.first_where(panel => panel.id == stops[i - 1]) else panic("no such panel")
      is_input = stops[i].size == 1 and stops[i][0] is 'A'..='Z'
      if is_input { panel.input = stops[i] } else { panel.next = stops[i] }
    }
  }

  panels
}

// Two rows of two, in one string. The left column's side is at 1500.
pub fn tidy() -> Design { on_flat_roof(wired(pictured("##/##"), "a1>a2>b2>b1>X")) }

// The design with just one face and its panels, which is what the model measures.
pub fn only(given: Design, face: Face) -> Design {
  Design { ..given, faces: [face], panels: given.panels.filter(panel => panel.face == face.id) }
}

// Where a point on a slope is seen from above. This is the reverse of what the program works out.
pub fn from_above(across: Int, up: Int, pitch: F64, azimuth: F64) -> (Coordinate, Coordinate) {
  (right, uphill) = ((azimuth - 90.0).to_radians(), (azimuth + 180.0).to_radians())
  level = F64(up) * pitch.to_radians().cos()
  east = F64(across) * right.sin() + level * uphill.sin()
  north = F64(across) * right.cos() + level * uphill.cos()
  (to_coordinate(east), to_coordinate(north))
}

fn to_coordinate(millimeters: F64) -> Coordinate {
  design.Millimeters.from_float(millimeters, :half_even) else panic("it's in range")
}
