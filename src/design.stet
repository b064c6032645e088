// The design tool's export: what it may hold, and how it's read.
import json { Json }

// Lengths are exact decimals, in millimeters. A coordinate's unit is a micrometer, and a module's
// side has one place fewer, so that half of it is a whole number of micrometers too.
pub type Millimeters = Decimal(3)
pub type Coordinate = Millimeters where -10_000_000 <= it <= 10_000_000
pub type SideMillimeters = Decimal(2)
pub type Side = SideMillimeters where 100 <= it <= 10_000

pub type Watts = Decimal(2)
pub type Rating = Watts where 0 < it <= 10_000

// A view from above can't describe a wall, and stretches anything that's nearly one.
pub type Tilt = F64 where 0.0 <= it <= 80.0, "must be 0 to 80 degrees"
pub type Azimuth = F64 where 0.0 <= it <= 360.0, "must be 0 to 360 degrees"

pub type Id = Text where not it.is_blank(), "can't be blank"

pub data Model { id: Id, watts: Rating, width: Side, length: Side }

pub type EdgeKind = eave | ridge | hip | valley | rake | wall | parapet

// Positions are seen from above, with x to the east and y to the north. `edge` is what runs from
// this corner to the next.
pub data Corner { x: Coordinate, y: Coordinate, edge: EdgeKind }
pub type Outline = List<Corner> where it.size >= 3, "needs at least 3 corners"

pub data Position { x: Coordinate, y: Coordinate }
pub type Perimeter = List<Position> where it.size >= 3, "needs at least 3 corners"

pub type Diameter = Millimeters where 10 <= it <= 10_000

// A chimney, a vent, a skylight or the like. An upright pipe has a center and a diameter in place
// of its outline.
pub data Obstruction {
  id: Id,
  outline: Perimeter? = none,
  x: Coordinate? = none,
  y: Coordinate? = none,
  diameter: Diameter? = none,
}
  where [x is none, y is none, diameter is none].all(is_absent => is_absent != (outline is none)),
    "needs either an outline, or x, y and diameter"

pub Obstruction is Json { null_is_none = false }

pub data Face {
  id: Id,
  pitch: Tilt,
  azimuth: Azimuth,
  outline: Outline,
  obstructions: List<Obstruction> = [],
}

pub type Orientation = portrait | landscape

// x and y are the panel's center.
pub data Panel {
  id: Id,
  model: Id,
  x: Coordinate,
  y: Coordinate,
  tilt: Tilt,
  azimuth: Azimuth,
  orientation: Orientation,
  next: Id? = none,   // the panel that this one is wired to
  input: Id? = none,  // the inverter input that it's wired to, if it ends a string
  face: Id? = none,   // only needed where position and tilt leave a doubt
}

pub data Design { models: List<Model>, faces: List<Face>, panels: List<Panel> }

pub Design is Json

// Why no permit can be made from a design, in words for its designer.
pub data Refusal { reason: Text }

// Unknown names are refused, since a misspelled one would drop something from the permit.
pub fn read(source: [u8]) -> Design {
  // The permit names things by their ids, so "each once" means nothing unless those differ.
  claim if succeeds {
    all_differ(result.models.map(model => model.id))
      and all_differ(result.faces.map(face => face.id))
      and all_differ(result.panels.map(panel => panel.id))
  }

  design = json.decode_strict<Design>(source) catch e { fail Refusal { reason: "{e}" } }
  refuse_repeats("models", design.models.map(model => model.id))
  refuse_repeats("faces", design.faces.map(face => face.id))
  refuse_repeats("panels", design.panels.map(panel => panel.id))
  design
}

pub spec fn all_differ(ids: [Id]) -> Bool {
  every later in 0..ids.size {
    every earlier in 0..later { ids[earlier] != ids[later] }
  }
}

fn refuse_repeats(what: Str, ids: [Id]) {
  claim if succeeds { all_differ(ids) }

  var seen = Set<Text>()
  for id in ids {
    if seen.has(id) { fail Refusal { reason: "two {what} have the id {id}" } }
    seen.add(id)
  }
}
