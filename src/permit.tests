import random
import ./design { Coordinate, Corner, Design }
import ./samples { limits }

// What a generated panel really is.
data Spot { face: Text, model: Text, row: Int, column: Int }
data Roof { given: Design, spots: Map<Text, Spot> }

// Where a point on a slope is seen from above. This is the reverse of what the program works out.
fn from_above(across: Int, up: Int, pitch: F64, azimuth: F64) -> (Coordinate, Coordinate) {
  (right, uphill) = ((azimuth - 90.0).to_radians(), (azimuth + 180.0).to_radians())
  level = F64(up) * pitch.to_radians().cos()
  east = F64(across) * right.sin() + level * uphill.sin()
  north = F64(across) * right.cos() + level * uphill.cos()
  (to_coordinate(east), to_coordinate(north))
}

fn to_coordinate(millimeters: F64) -> Coordinate {
  design.Millimeters.from_float(millimeters, :half_even) else panic("it's in range")
}

// A gable roof of any pitch and direction. Each face has a grid of 4 by 6 with gaps in it, whose
// panels are of two models, and are nudged by up to 10 mm.
fn gable_roof(seed: u32, odd_share: F64 = 0.15) -> Roof {
  var rng = random.new(seed), spots = Map<Text, Spot>()
  var given = Design { models: samples.models(), faces: [], panels: [] }
  (pitch, heading) = (rng.float() * 60.0, rng.float() * 180.0)
  for (face, azimuth) in [("front", heading), ("back", heading + 180.0)] {
    outline = [(-4000, -9000), (4000, -9000), (4000, 0), (-4000, 0)].map(((across, up)) => {
      (x, y) = from_above(across, up, pitch, azimuth)
      Corner { x, y }
    })

    given.faces.push(design.Face { id: face, pitch, azimuth, outline })
    for at in 0..24 {
      if rng.chance(odd_share) { continue }
      spot = Spot {
        face,
        model: if rng.chance(odd_share) { "M327" } else { "M400" },
        row: at / 6,
        column: at % 6,
      }

      across = -2550 + spot.column * 1020 + rng.between(-10, 10)
      (x, y) = from_above(across, -1800 - spot.row * 1720 + rng.between(-10, 10), pitch, azimuth)
      id = "{face}{at}"
      given.panels.push(design.Panel {
        id,
        model: spot.model,
        x,
        y,
        tilt: pitch,
        azimuth,
        orientation: :portrait,
      })

      spots[id] = spot
    }
  }

  Roof { given, spots }
}

test "each array's record describes the panels that are really there" (seed: u32) {
  roof = gable_roof(seed)
  records = of(layout.of(roof.given), limits)
  var listed = List<Text>()
  for array in records.arrays {
    first = roof.spots.get(array.panel_ids[0][0]) else panic("it's one of the panels")
    expect array.panel_ids.size == array.rows
    for row, ids in array.panel_ids {
      expect ids.size == array.columns
      for column, id in ids {
        expect roof.spots.get(id) == Spot {
          face: array.face,
          model: array.model,
          row: first.row + row,
          column: first.column + column,
        }

        listed.push(id)
      }
    }
  }

  expect listed.sorted() == roof.spots.keys().sorted()
  expect records.panels == listed.size
  for face in records.faces {
    spots = roof.spots.values().filter(spot => spot.face == face.id)
    expect face.panels == spots.size
    expect face.watts.units == spots.sum(spot => if spot.model == "M400" { 40_000 } else { 32_755 })
  }

  expect records.faces.sum(face => face.watts) == records.watts
}

test "a full face is one array, at any pitch and direction" (seed: u32) {
  given = gable_roof(seed, odd_share: 0.0).given
  records = of(layout.of(given), limits)
  expect records.arrays.map(array => (array.rows, array.columns)) == [(4, 6), (4, 6)]
}

test "the order of the export's panels doesn't change the permit" (seed: u32) {
  var given = gable_roof(seed).given, rng = random.new(seed)
  before = of(layout.of(given), limits)
  rng.shuffle(edit given.panels)
  expect of(layout.of(given), limits) == before
}
