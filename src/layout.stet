// Works out which roof face each of a design's panels is on.
import ./design { Coordinate, Design, EdgeKind, Id, Model, Orientation, Refusal }
import ./gaps { Boxed, Figure, Shape, Slack }
import ./geometry { Point }
import ./grids { Extent }
import ./regions { Circle, Plan, Region }
import ./slopes { Slope }
import ./tangles

// Edges and footprints are on the slope of their face, so distances between them are along the
// roof.
pub data Edge { kind: EdgeKind, line: Shape }

pub data Obstruction {
  id: Id,
  plan: Plan,
  outline: Figure,  // on the slope
}

pub data Face {
  id: Id,
  slope: Slope,
  plan: Region,
  edges: List<Edge>,
  obstructions: List<Obstruction>,
}

// Its edges of one kind, to measure panels against.
pub fn Face.lines_of(self, kind: EdgeKind) -> List<Figure> {
  @edges.filter_map(edge => if edge.kind == kind { Figure.straight(edge.line) } else { none })
}

pub data Panel {
  id: Id,
  face: Size,   // a position in the layout's faces
  model: Size,  // a position in the layout's models
  orientation: Orientation,
  slope: Slope,
  center: Point,  // seen from above
  footprint: Boxed,
  slack: Slack,
  next: Id?,
  input: Id?,
}

// Its center on the slope of its face, to about a micrometer.
pub fn Panel.middle(self) -> Point {
  (corner, opposite) = (@footprint.shape[0], @footprint.shape[2])
  Point { x: (corner.x + opposite.x) / 2, y: (corner.y + opposite.y) / 2 }
}

pub data Layout { models: List<Model>, faces: List<Face>, panels: List<Panel> }

// The panel has the design's place, angles and wires.
spec fn is_as_given(panel: Panel, given: design.Panel) -> Bool {
  panel.center.x == given.x.units
    and panel.center.y == given.y.units
    and panel.orientation == given.orientation
    and identical(panel.slope.tilt, given.tilt)
    and identical(panel.slope.azimuth, given.azimuth)
    and panel.next == given.next
    and panel.input == given.input
}

// The panel's face is beneath its center. It's the one that the design names, or else one that the
// panel lies flat on, if there's any such face beneath it.
spec fn is_on_its_face(panel: Panel, named: Id?, faces: [Face]) -> Bool {
  panel.face < faces.size and suits(faces[panel.face], panel.center, panel.slope, named, faces)
}

spec fn suits(chosen: Face, center: Point, slope: Slope, named: Id?, faces: [Face]) -> Bool {
  chosen.is_under(center)
    and if named is some(id) {
      chosen.id == id
    } else {
      slope.lies_on(chosen.slope)
        or every face in faces { not (face.is_under(center) and slope.lies_on(face.slope)) }
    }
}

// It's round on its slope just if the design gives it no outline. Then it has the design's center
// and diameter, and is no narrower on the slope.
spec fn keeps_form(listed: Obstruction, given: design.Obstruction) -> Bool {
  listed.id == given.id and match listed.outline {
    :straight(_) => given.outline is not none
    :round(oval) => listed.plan is :round(pipe)
      and (given.x, given.y, given.diameter) is (some(x), some(y), some(diameter))
      and (pipe.center.x, pipe.center.y, pipe.diameter) == (x.units, y.units, diameter.units)
      and 2 * oval.across >= diameter.units
  }
}

// The face has the design's angles and obstructions, and an edge of the right kind for each corner.
spec fn keeps_edges(face: Face, given: design.Face) -> Bool {
  face.id == given.id
    and identical(face.slope.tilt, given.pitch)
    and identical(face.slope.azimuth, given.azimuth)
    and face.obstructions.size == given.obstructions.size
    and (every i, listed in face.obstructions { keeps_form(listed, given.obstructions[i]) })
    and face.edges.size == given.outline.size
    and every i, edge in face.edges { edge.kind == given.outline[i].edge }
}

pub fn of(given: Design) -> Layout {
  // No panel is lost or added, and each keeps its model.
  claim if succeeds {
    result.models == given.models
      and result.panels.size == given.panels.size
      and every i, panel in result.panels {
        panel.id == given.panels[i].id and result.models[panel.model].id == given.panels[i].model
      }
  }

  claim if succeeds {
    every i, panel in result.panels { is_as_given(panel, given.panels[i]) }
  }

  claim if succeeds {
    every i, panel in result.panels { is_on_its_face(panel, given.panels[i].face, result.faces) }
  }

  claim if succeeds {
    result.faces.size == given.faces.size
      and every i, face in result.faces { keeps_edges(face, given.faces[i]) }
  }

  faces = given.faces.map(face => face_of(face))
  for face in faces { refuse_tangles(face) }
  Layout {
    models: given.models,
    faces,
    panels: given.panels.map(panel => place(panel, given.models, faces)),
  }
}

fn point_at(x: Coordinate, y: Coordinate) -> Point { Point { x: x.units, y: y.units } }

fn face_of(given: design.Face) -> Face {
  claim keeps_edges(result, given)

  slope = Slope { tilt: given.pitch, azimuth: given.azimuth }
  plan = given.outline.map(corner => point_at(corner.x, corner.y))
  lines = gaps.sides(plan.map(point => slope.locate(point)))
  Face {
    id: given.id,
    slope,
    plan: regions.of_face(plan),
    edges: List.filled_by(lines.size, at => Edge { kind: given.outline[at].edge, line: lines[at] }),
    obstructions: given.obstructions.map(obstruction => obstruction_of(obstruction, slope)),
  }
}

fn obstruction_of(given: design.Obstruction, roof: Slope) -> Obstruction {
  claim keeps_form(result, given)

  if given.outline is some(outline) {
    corners = outline.map(corner => point_at(corner.x, corner.y))
    return obstruction_on(roof, given.id, :outlined(regions.of_obstruction(corners)))
  }

  (some(x), some(y), some(diameter)) =
    (given.x, given.y, given.diameter) else panic("an obstruction with no outline is round")
  pipe = Circle { center: point_at(x, y), diameter: diameter.units }
  obstruction_on(roof, given.id, :round(pipe))
}

pub fn obstruction_on(roof: Slope, id: Id, plan: Plan) -> Obstruction {
  outline: Figure = match plan {
    :outlined(region) => :straight(region.corners.map(point => roof.locate(point)))
    :round(pipe) => :round(roof.oval(pipe))
  }

  Obstruction { id, plan, outline }
}

// Corners that are out of order would give distances to edges that aren't there.
fn refuse_tangles(face: Face) {
  if tangles.crosses_itself(face.plan.corners) {
    fail Refusal { reason: "the outline of face {face.id} crosses itself" }
  }

  for listed in face.obstructions {
    if listed.plan is :outlined(region) and tangles.crosses_itself(region.corners) {
      fail Refusal { reason: "the outline of {listed.id}, on face {face.id}, crosses itself" }
    }
  }
}

fn place(given: design.Panel, models: [Model], faces: [Face]) -> Panel {
  claim if succeeds {
    result.id == given.id and result.model < models.size and models[result.model].id == given.model
  }

  claim if succeeds {
    is_as_given(result, given) and is_on_its_face(result, given.face, faces)
  }

  model = models.find_where(model => model.id == given.model)
    else fail Refusal { reason: "panel {given.id} has the model {given.model}, which isn't listed" }

  slope = Slope { tilt: given.tilt, azimuth: given.azimuth }
  center = point_at(given.x, given.y)
  face = face_under(given, center, slope, faces)
  roof = faces[face].slope
  Panel {
    id: given.id,
    face,
    model,
    orientation: given.orientation,
    slope,
    center,
    footprint: Boxed(roof.footprint(center, slope, extent(models[model], given.orientation))),
    slack: roof.slack(slope),
    next: given.next,
    input: given.input,
  }
}

// Seen from above, a dormer or an upper story covers another face, and then the tilt decides.
fn face_under(given: design.Panel, center: Point, slope: Slope, faces: [Face]) -> Size {
  claim if succeeds {
    result < faces.size and suits(faces[result], center, slope, given.face, faces)
  }

  if given.face is some(named) {
    return faces.find_where(face => face.id == named and face.is_under(center))
      else fail Refusal { reason: "panel {given.id} isn't on a face called {named}" }
  }

  under = faces_under(center, faces)
  if under.is_empty() {
    fail Refusal { reason: "panel {given.id} isn't on any roof face" }
  }

  flush = under.filter(at => slope.lies_on(faces[at].slope))
  likeliest = if flush.is_empty() { under } else { flush }
  if likeliest is [only] { return only }

  // A center that's on the line between two faces is enclosed by just one of them.
  if likeliest.filter(at => faces[at].plan.encloses(center)) is [only] { return only }
  choices = under.map(at => faces[at].id).join(" or ")
  fail Refusal { reason: "panel {given.id} could be on {choices}, so give it a \"face\"" }
}

fn Face.is_under(self, point: Point) -> Bool {
  @plan.encloses(point) or geometry.touches(@plan.corners, point)
}

fn faces_under(point: Point, faces: [Face]) -> List<Size> {
  claim every at in result { at < faces.size and faces[at].is_under(point) }
  claim every at, face in faces {
    if face.is_under(point) { result.has(at) }
  }

  var found = List<Size>()
  for at, face in faces {
    if face.is_under(point) { found.push(at) }
  }

  found
}

// A portrait panel's length runs up the slope.
pub fn extent(model: Model, orientation: Orientation) -> Extent {
  (width, length) = (model.width.units * 10, model.length.units * 10)
  match orientation {
    :portrait => Extent { across: width, up: length }
    :landscape => Extent { across: length, up: width }
  }
}
