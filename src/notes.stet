// The details that the portal's form can't express.
import ./arrays { Array }
import ./clearances { Unit }
import ./design { EdgeKind }
import ./layout { Layout }
import ./obstructions
import ./overlaps
import ./slopes
import ./wiring { Group, Wiring }

pub type Kind =
  | overhang
  | other_face
  | covered_obstruction
  | obstruction
  | divided_grid
  | out_of_line
  | uneven_angles
  | not_flush
  | unwired
  | no_input
  | mixed_models
  | crosses_faces
  | unequal_strings

pub data Note { kind: Kind, text: Text }

// Anything smaller is taken for rounding in the export.
const least_offset = 5000  // micrometers
const least_angle = 0.5    // degrees

// Notes of one kind come together, in the order of Kind's cases.
pub fn list(site: Layout, found: [Array], wired: Wiring, unit: Unit) -> List<Note> {
  claim wired.unwired.is_empty() or result.has(about_unwired(site, wired.unwired))

  var notes =
    about_other_faces(site, found) + about_obstructions(site, found, unit) + divided_grids(found)
  for at, array in found { notes.append(about_array(site, array, arrays.name(at))) }
  for at, group in wired.groups { notes.append(about_group(site, group, wiring.name(at))) }
  notes.append(unequal_strings(wired.groups))
  if not wired.unwired.is_empty() { notes.push(about_unwired(site, wired.unwired)) }
  notes.sorted_by(note => Int(note.kind))
}

pub fn about_unwired(site: Layout, unwired: [Size]) -> Note {
  Note { kind: :unwired, text: "No wiring is given for {panel_names(site, unwired)}." }
}

// As in "A1, A2 and A3".
pub fn in_words(names: [Text]) -> Text {
  require names.size >= 1

  last = names[names.size - 1]
  if names.size == 1 { last } else { "{names[..names.size - 1].join(", ")} and {last}" }
}

fn panel_names(site: Layout, members: [Size]) -> Text {
  panels_called(members.map(at => site.panels[at].id))
}

pub fn panels_called(ids: [Text]) -> Text {
  if ids.size == 1 { "panel {in_words(ids)}" } else { "panels {in_words(ids)}" }
}

// The faces that have panels come in the design's order, and their panels in the arrays' order.
fn panels_by_face(site: Layout, found: [Array]) -> Map<Size, List<Size>> {
  found.flat_map(array => array.members).group_by(at => site.panels[at].face)
}

fn about_other_faces(site: Layout, found: [Array]) -> List<Note> {
  var notes = List<Note>()
  for face, members in panels_by_face(site, found) {
    for (other, panels) in overlaps.with_other_faces(site, face, members) {
      overlapped = "{panel_names(site, panels)} of {site.faces[face].id}"
      notes.push(Note {
        kind: :other_face,
        text: "Seen from above, the face {site.faces[other].id} overlaps {overlapped}. Check which is on top.",
      })
    }
  }

  notes
}

fn about_obstructions(site: Layout, found: [Array], unit: Unit) -> List<Note> {
  array_of = arrays.by_panel(found)
  strays = obstructions.straying(site.faces)
  var notes = List<Note>()
  for at, members in panels_by_face(site, found) {
    face = site.faces[at]
    for obstruction in obstructions.counting_on(face, strays) {
      place = "On {face.id}, {obstruction.id}"
      notes.push(match obstructions.approach(obstruction, site.panels, members) {
        :under(panels) => Note {
          kind: :covered_obstruction,
          text: "{place} is under {panel_names(site, panels)}.",
        }
        :clear(nearest, gap) => Note {
          kind: :obstruction,
          text: "{place} is {unit.round_down(gap)} {unit.symbol} from the nearest array, {arrays.name(array_of[nearest])}.",
        }
      })
    }
  }

  notes
}

fn divided_grids(found: [Array]) -> List<Note> {
  var by_grid = Map<Size, List<Text>>()
  for at, array in found { by_grid.get_or_insert(array.grid, []).push(arrays.name(at)) }
  by_grid.values().filter(names => names.size > 1).map(names => Note {
    kind: :divided_grid,
    text: "{in_words(names)} are built as one grid, which isn't a full rectangle.",
  })
}

fn about_array(site: Layout, array: Array, name: Str) -> List<Note> {
  face = site.faces[array.face]
  var notes = overhangs(site, array, name)
  if array.offset >= least_offset {
    notes.push(Note {
      kind: :out_of_line,
      text: "{name} has panels up to {array.offset.ceil_div(1000)} mm out of line.",
    })
  }

  if array.members.any(at => differs(site.panels[at].slope, array.slope)) {
    notes.push(Note {
      kind: :uneven_angles,
      text: "{name} has panels at slightly different angles. The median is listed.",
    })
  }

  if not array.slope.lies_on(face.slope) {
    notes.push(Note {
      kind: :not_flush,
      text: "{name} doesn't lie flat on {face.id}. Its clearances are from the roof beneath it.",
    })
  }

  notes
}

fn differs(a: slopes.Slope, b: slopes.Slope) -> Bool {
  max((a.tilt - b.tilt).abs(), slopes.turn_between(a.azimuth, b.azimuth)) >= least_angle
}

fn overhangs(site: Layout, array: Array, name: Str) -> List<Note> {
  face = site.faces[array.face]
  EdgeKind.all.filter_map(kind => {
    over = clearances.overhanging(kind, site, array)
    if over.is_empty() { return none }
    Note {
      kind: :overhang,
      text: "{name} crosses the {kind.name} of {face.id} at {panel_names(site, over)}. Its clearance is listed as 0.",
    }
  })
}

fn about_group(site: Layout, group: Group, name: Str) -> List<Note> {
  var notes = List<Note>()
  if group.input is none {
    ends = group.strings.map(string => string[string.size - 1])
    notes.push(Note {
      kind: :no_input,
      text: "{name} reaches no inverter input. It stops at {panel_names(site, ends)}.",
    })
  }

  if group.makeup.size > 1 {
    models = in_words(group.makeup.map(share => site.models[share.0].id))
    notes.push(Note { kind: :mixed_models, text: "{name} has {models} in the same string." })
  }

  for string in group.strings {
    faces = Set.of(string.map(at => site.panels[at].face)).map(face => site.faces[face].id)
    if faces.size > 1 {
      notes.push(Note {
        kind: :crosses_faces,
        text: "{name}'s string from {panel_names(site, string[..1])} runs across {in_words(faces)}.",
      })
    }
  }

  notes
}

fn unequal_strings(groups: [Group]) -> List<Note> {
  var by_input = Map<Text, List<Text>>(), notes = List<Note>()
  for at, group in groups {
    if group.input is some(input) { by_input.get_or_insert(input, []).push(wiring.name(at)) }
  }

  for input, names in by_input {
    if names.size > 1 {
      notes.push(Note {
        kind: :unequal_strings,
        text: "{in_words(names)} share the input {input}, with strings of different lengths or models.",
      })
    }
  }

  notes
}
