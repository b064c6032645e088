// Draws irregular roofs at random for the other tests. Lengths are in millimeters.
import random { Rng }
import ./design { Corner, Design, EdgeKind, Face, Model, Obstruction, Panel, Position }
import ./roof_model
import ./samples { from_above, millimeters }

// A face of any slope, with hips, notches and obstructions, and small blocks of panels that are
// flush or on racks. They stand anywhere, so some hang over an edge or cover an obstruction.
pub fn draw(edit rng: Rng) -> Design {
  origin = if rng.chance(0.5) { 0 } else { rng.between(-9_900_000, 9_900_000) }
  middle = Position { x: millimeters(origin), y: millimeters(-origin) }
  var face = draw_face(edit rng, middle)
  for at in 0..rng.below(4) {
    center = shifted(middle, rng.between(-20_000, 20_000), rng.between(-20_000, 20_000))
    outline = draw_star(edit rng, center, pick(edit rng, [300, 3000, 9000]))
    face.obstructions.push(Obstruction { id: "vent {at}", outline })
  }

  models = List.filled_by(2, at => draw_model(edit rng, "M{at}"))
  var panels = List<Panel>()
  for at in 0..16 {
    if rng.chance(0.4) { continue }
    first = shifted(middle, at % 4 * 12_000 - 18_000, at / 4 * 12_000 - 18_000)
    for panel in draw_block(edit rng, face, pick(edit rng, models), first) {
      if roof_model.is_beneath(face, panel) {
        panels.push(Panel { ..panel, id: "<{panels.size}>" })
      }
    }
  }

  Design { models, faces: [face], panels }
}

// Up to three such faces, with panels that are wired. Faces may cover each other, so each panel
// names its own.
pub fn draw_building(edit rng: Rng) -> Design {
  var building = Design { models: [], faces: [], panels: [] }
  for at in 0..rng.between(1, 3) {
    wing = draw(edit rng)
    building.faces.push(Face { ..wing.faces[0], id: "wing {at}" })
    for model in wing.models {
      building.models.push(Model { ..model, id: "{model.id}-{at}" })
    }

    for panel in wing.panels {
      id = "<{building.panels.size}>"
      building.panels.push(Panel { ..panel, id, model: "{panel.model}-{at}", face: "wing {at}" })
    }
  }

  wire(edit rng, edit building.panels)
  building
}

// A pipe of any size. Most are near a panel or a face's corner, where they matter.
pub fn draw_pipe(edit rng: Rng, given: Design, id: Str) -> Obstruction {
  corners = given.faces.flat_map(face => face.outline).map(at => Position { x: at.x, y: at.y })
  centers = given.panels.map(panel => Position { x: panel.x, y: panel.y })
  near = pick(edit rng, if centers.is_empty() or rng.chance(0.3) { corners } else { centers })
  diameter = rng.between(10_000, pick(edit rng, [10_001, 300_000, 3_000_000, 10_000_000]))
  reach = diameter / 1000 + 2000
  center = shifted(near, rng.between(-reach, reach), rng.between(-reach, reach))
  Obstruction { id, x: center.x, y: center.y, diameter: design.Millimeters.units(diameter) }
}

// A pipe or an outline on one of the face's edges or near it. The largest may cover a whole side.
pub fn draw_by_edge(edit rng: Rng, face: Face, id: Str) -> Obstruction {
  at = rng.below(face.outline.size)
  (from, to) = (face.outline[at], face.outline[(at + 1) % face.outline.size])
  share = rng.below(101)
  on_edge = Position {
    x: from.x + design.Millimeters.units((to.x.units - from.x.units) * share / 100),
    y: from.y + design.Millimeters.units((to.y.units - from.y.units) * share / 100),
  }

  center = shifted(on_edge, rng.between(-2000, 2000), rng.between(-2000, 2000))
  if rng.chance(0.5) {
    Obstruction { id, x: center.x, y: center.y, diameter: millimeters(rng.between(10, 2000)) }
  } else {
    Obstruction { id, outline: draw_star(edit rng, center, pick(edit rng, [300, 3000, 50_000])) }
  }
}

// Wires the panels into short chains, of which some reach no input and some are a lone panel.
fn wire(edit rng: Rng, edit panels: List<Panel>) {
  rng.shuffle(edit panels)
  for at in 0..panels.size {
    if at + 1 < panels.size and rng.chance(0.5) {
      panels[at].next = panels[at + 1].id
    } else if rng.chance(0.7) {
      panels[at].input = "input {rng.below(2)}"
    }
  }

  rng.shuffle(edit panels)
}

fn pick<T: Copy>(edit rng: Rng, choices: [T]) -> T { choices[rng.below(choices.size)] }

fn shifted(from: Position, east: Int, north: Int) -> Position {
  Position { x: from.x + millimeters(east), y: from.y + millimeters(north) }
}

// The program allows nothing for rounding at some right angles, so those come up often.
fn draw_tilt(edit rng: Rng) -> F64 {
  pick(edit rng, [0.0, 0.0, 80.0, rng.float() * 80.0, rng.float() * 45.0])
}

fn draw_azimuth(edit rng: Rng) -> F64 {
  if rng.chance(0.5) { F64(rng.below(5)) * 90.0 } else { rng.float() * 360.0 }
}

fn draw_model(edit rng: Rng, id: Str) -> Model {
  Model {
    id,
    watts: design.Watts.units(rng.between(1, 70_000)),
    width: design.SideMillimeters.units(rng.between(70_000, 120_000)),
    length: design.SideMillimeters.units(rng.between(120_000, 240_000)),
  }
}

fn draw_face(edit rng: Rng, middle: Position) -> Face {
  l_shape = [(-24, -24), (24, -24), (24, 7), (7, 7), (7, 24), (-24, 24)]
  var corners = if rng.chance(0.3) {
    List.filled_by(6, at => shifted(middle, l_shape[at].0 * 1000, l_shape[at].1 * 1000))
  } else {
    draw_star(edit rng, middle, 35_000)
  }

  if rng.chance(0.5) { corners.reverse() }
  outline =
    corners.map(corner => Corner { x: corner.x, y: corner.y, edge: pick(edit rng, EdgeKind.all) })
  Face { id: "roof", pitch: draw_tilt(edit rng), azimuth: draw_azimuth(edit rng), outline }
}

// Corners at any distance up to `radius` from the center, so that many are notches.
fn draw_star(edit rng: Rng, center: Position, radius: Int) -> List<Position> {
  count = rng.between(3, 10)
  List.filled_by(count, at => {
    bearing = (F64(at) + rng.float() * 0.4) * 360.0 / F64(count)
    (east, north) = from_above(rng.between(radius / 4, radius), 0, 0.0, bearing)
    Position { x: center.x + east, y: center.y + north }
  })
}

// An outline with its corners on a small lattice of meters. It often repeats a corner, touches
// itself or runs back along itself, but it never crosses itself.
pub fn draw_on_lattice(edit rng: Rng) -> List<Position> {
  var corners = List.filled_by(3, _ => draw_lattice_point(edit rng))
  for _ in 0..rng.below(40) {
    at = rng.below(corners.size)
    corners.insert(at, draw_lattice_point(edit rng))
    if roof_model.is_tangled(corners) { _ = corners.remove(at) }
  }

  corners
}

// A box, or half of one.
pub fn draw_lattice_box(edit rng: Rng) -> List<Position> {
  first = draw_lattice_point(edit rng)
  (east, north) =
    (pick(edit rng, [-2000, -1000, 1000, 4000]), pick(edit rng, [-2000, -1000, 1000, 4000]))
  corners = [(0, 0), (east, 0), (east, north), (0, north)].map(((x, y)) => shifted(first, x, y))
  corners[..rng.between(3, 4)]
}

pub fn draw_lattice_point(edit rng: Rng) -> Position {
  Position { x: millimeters(rng.below(5) * 1000), y: millimeters(rng.below(5) * 1000) }
}

fn draw_block(edit rng: Rng, face: Face, model: Model, first: Position) -> List<Panel> {
  tilt = if rng.chance(0.5) { F64(face.pitch) } else { draw_tilt(edit rng) }
  azimuth = if rng.chance(0.5) { F64(face.azimuth) } else { draw_azimuth(edit rng) }
  orientation = pick(edit rng, design.Orientation.all)
  (across, up) = roof_model.sides_of(model, orientation)
  (rows, columns) = (rng.between(1, 2), rng.between(1, 2))
  List.filled_by(rows * columns, at => {
    (east, north) = from_above(
      at % columns * (across / 1000 + 30) + rng.between(-10, 10),
      -(at / columns) * (up / 1000 + 30) + rng.between(-10, 10),
      tilt,
      azimuth,
    )

    Panel {
      id: "new",
      model: model.id,
      x: first.x + east,
      y: first.y + north,
      tilt,
      azimuth,
      orientation,
    }
  })
}
