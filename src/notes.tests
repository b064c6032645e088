import random
import ./design { Design }
import ./houses
import ./permit
import ./roof_model { Place }
import ./roofs
import ./samples { box, flat_face, limits, on_flat_roof, pictured, wired }

fn texts(given: Design) -> List<Text> {
  site = layout.of(given)
  list(site, arrays.find(site, limits), wiring.trace_all(site.panels), :mm).map(note => note.text)
}

// Two rows of two, in one string. The left column's side is at 1500.
fn tidy() -> Design { on_flat_roof(wired(pictured("##/##"), "a1>a2>b2>b1>X")) }

expect texts(tidy()).is_empty()

test "a grid that had to be divided" {
  expect texts(on_flat_roof(wired(pictured("#..#/##"), "a1>b1>b2>a4>X")))
    == ["A1 and A2 are built as one grid, which isn't a full rectangle."]
}

test "panels that are out of line, across or up" {
  var given = tidy()
  given.panels[3].x += 4.9
  expect texts(given).is_empty()
  if each(false, true) { given.panels[0].x -= 12.2 } else { given.panels[0].y += 12.2 }
  expect texts(given) == ["A1 has panels up to 13 mm out of line."]
}

test "a straight row isn't out of line because its roof faces a slightly different way" {
  var given = on_flat_roof(wired(pictured("###"), "a1>a2>a3>X"))
  given.faces[0].azimuth = 181.0
  expect texts(given).is_empty()
}

test "angles that vary, or aren't the roof's" {
  var given = tidy()
  if each(false, true) { given.panels[1].tilt = 1.0 } else { given.panels[1].azimuth = 179.0 }
  expect texts(given) == ["A1 has panels at slightly different angles. The median is listed."]
  for edit panel in given.panels {
    panel.tilt = 10.0
    panel.azimuth = 180.0
  }

  expect texts(given)
    == ["A1 doesn't lie flat on roof. Its clearances are from the roof beneath it."]
}

test "on a level roof, a level panel lies flat whichever way it points" {
  var given = tidy()
  given.faces[0].azimuth = 45.0
  expect texts(given).is_empty()
}

test "panels that hang over an edge, but not those that touch it" {
  expect texts(Design { ..tidy(), faces: [flat_face("roof", 1500, 0, 9000, 30_000)] }).is_empty()
  expect texts(Design { ..tidy(), faces: [flat_face("roof", 1501, 0, 9000, 30_000)] })
    == ["A1 crosses the rake of roof at panels a1 and b1. Its clearance is listed as 0."]
}

test "a panel that hangs 1 mm over the ridge overlaps the other side, and less is ignored" {
  faces = [flat_face("south", 0, 0, 9000, 20_850), flat_face("north", 0, 20_850, 9000, 30_000)]
  var given = with_chimney(Design { ..tidy(), faces }, box(1600, 18_000, 1700, 18_100))
  given.panels[1].y += 0.999
  expect texts(given) == ["On south, chimney is under panel b1."]
  given.panels[1].y += 0.001
  expect texts(given) == [
    "A1 crosses the ridge of south at panel a2. Its clearance is listed as 0.",
    "Seen from above, the face north overlaps panel a2 of south. Check which is on top.",
    "On south, chimney is under panel b1.",
  ]
}

test "wiring that's unfinished" {
  expect texts(on_flat_roof(wired(pictured("#####"), "a1>a2"))) == [
    "No wiring is given for panels a3, a4 and a5.",
    "W1 reaches no inverter input. It stops at panel a2.",
  ]
}

test "strings that are mixed or unequal" {
  expect texts(on_flat_roof(wired(pictured("##o"), "a1>X a2>a3>X"))) == [
    "W2 has M400 and M327 in the same string.",
    "W1 and W2 share the input X, with strings of different lengths or models.",
  ]
}

test "a string that runs across faces" {
  faces = [flat_face("west", 0, 0, 2510, 30_000), flat_face("east", 2510, 0, 9000, 30_000)]
  expect texts(Design { ..tidy(), faces })
    == ["W1's string from panel a1 runs across west and east."]
}

fn with_chimney(take given: Design, corners: [(Int, Int)]) -> Design {
  given.faces[0].obstructions.push(houses.obstruction("chimney", corners))
  given
}

test "an obstruction's distance from the nearest array" {
  // The gap in the top row runs from 2500 to 3540.
  given = on_flat_roof(wired(pictured("#.o"), "a1>X a3>Y"))
  expect texts(with_chimney(given, box(2900, 20_000, 3300, 20_400)))
    == ["On roof, chimney is 240 mm from the nearest array, A2."]
}

test "the nearest array needn't be the one that's deepest in an obstruction's box" {
  given = on_flat_roof(wired(pictured("#..o"), "a1>X a4>Y"))
  hook = [(0, 25_000), (0, 26_000), (9000, 26_000), (9000, 20_000), (5600, 20_000), (8000, 25_000)]
  expect texts(with_chimney(given, hook))
    == ["On roof, chimney is 40 mm from the nearest array, A2."]
}

test "an obstruction that's partly under panels, wholly under one, or all around them" {
  expect texts(with_chimney(tidy(), box(2400, 20_000, 2700, 20_300)))
    == ["On roof, chimney is under panels a1 and a2."]
  expect texts(with_chimney(tidy(), box(1600, 18_000, 1700, 18_100)))
    == ["On roof, chimney is under panel b1."]
  expect texts(with_chimney(tidy(), box(100, 15_000, 9100, 24_000)))
    == ["On roof, chimney is under panels a1, a2, b1 and b2."]
}

test "other faces' obstructions come after a face's own, in the design's order, and once each" {
  var given = tidy()
  given.faces = [
    flat_face("west", -9000, 0, 0, 9000),
    given.faces[0],
    flat_face("south", 0, -9000, 9000, 0),
  ]
  (own, stray) = (box(1600, 16_000, 2000, 16_400), box(1600, 15_000, 2000, 15_400))

  // It's the same outline, though it runs the other way, and repeats the corner that it starts at.
  redrawn = [stray[2], stray[1], stray[0], stray[3], stray[2]]
  given.faces[0].obstructions = [houses.obstruction("flue", stray), houses.obstruction("vent", own)]
  given.faces[1].obstructions = [houses.obstruction("vent", own)]
  given.faces[2].obstructions = [
    houses.obstruction("flue", redrawn),
    houses.obstruction("vent", stray),
  ]
  expect texts(given) == [
    "On roof, vent is 1030 mm from the nearest array, A1.",
    "On roof, flue is 2030 mm from the nearest array, A1.",
    "On roof, vent is 2030 mm from the nearest array, A1.",
  ]
}

test "an obstruction doesn't count on another face that has its very outline, however it's drawn" {
  same = box(0, 0, 30_000, 30_000)
  var given = tidy()
  given.faces.push(flat_face("west", -9000, 0, 0, 9000))
  outline = each(same, [same[2], same[1], same[0], same[3], same[2]])
  given.faces[1].obstructions = [houses.obstruction("wing", outline)]
  expect texts(given).is_empty()

  // It does if one corner is a micrometer off, or if the face lists it itself.
  if each(false, true) {
    edit corners = given.faces[1].obstructions[0].outline else panic("it has an outline")
    corners[1].y += 0.001
  } else {
    given.faces[0].obstructions = given.faces[1].obstructions
  }

  expect texts(given) == ["On roof, wing is under panels a1, a2, b1 and b2."]
}

// Expects `text` to name each panel that's well over one of the shapes, and none that's clear of
// them all. Even on the steepest rack, 10 mm of a panel covers more than the 1 mm that's let off.
fn expect_names_those_over(text: Str, given: Design, shapes: [List<Place>]) {
  for panel in given.panels {
    inset = if text.contains(panel.id) { 0.0 } else { 10_000.0 }
    is_over = shapes.any(
      shape => roof_model.distance(roof_model.beneath(given, panel, inset), shape) == 0.0
    )
    expect is_over == text.contains(panel.id)
  }
}

// Expects `rest`, which ends a note about this shape, to be true of a design with one face.
fn expect_true_approach(rest: Str, given: Design, shape: [Place], records: permit.Permit) {
  expect_names_those_over(rest, given, [copy shape])
  if rest.starts_with("under") { return }

  distance = rest.cut(' ').0.to_int() else panic("it starts with the distance")
  (symbol, step) = if records.units is :mm { ("mm", 1000) } else { ("in", 25_400) }
  array = records.arrays.first_where(
    array => rest == "{distance} {symbol} from the nearest array, {array.id}."
  ) else panic("it names an array")

  // The distance is right for the array that's named, and for the whole roof.
  named = given.panels.filter(panel => array.panel_ids.any(row => row.has(panel.id)))
  for panels in [named, given.panels] {
    truth = panels.map(panel => roof_model.distance(roof_model.beneath(given, panel), shape)).min()
      else panic("there's a panel")
    roof_model.expect_rounded_down(distance * step, step, truth, roof_model.longest_side(shape))
  }
}

test "on any roof, each obstruction has its true distance or the panels that cover it" (
  seed: u32,
  unit: Unit,
) {
  var rng = random.new(seed)
  given = roofs.draw(edit rng)
  if given.panels.is_empty() { return }
  records = permit.of(layout.of(given), limits, unit)
  for obstruction in given.faces[0].obstructions {
    start = "On roof, {obstruction.id} is "
    [rest] =
      records.notes.filter_map(note => note.text.strip_prefix(start)) else panic("it has one note")
    expect_true_approach(rest, given, roof_model.perimeter_of(given.faces[0], obstruction), records)
  }
}

test "on any roof, the panels that hang over each kind of edge are named" (seed: u32) {
  var rng = random.new(seed)
  given = roofs.draw(edit rng)
  (face, notes) = (given.faces[0], texts(given))
  for kind in EdgeKind.all {
    var edges = List<List<Place>>()
    for at, corner in face.outline {
      if corner.edge == kind {
        edges.push(roof_model.side_of(roof_model.outline_of(face), at))
      }
    }

    text = notes.filter(note => note.contains(" crosses the {kind.name} ")).join(" ")
    expect_names_those_over(text, given, edges)
  }
}

// The design with just one face and its panels, which is what the model measures.
fn only(given: Design, face: design.Face) -> Design {
  Design { ..given, faces: [face], panels: given.panels.filter(panel => panel.face == face.id) }
}

test "in any building, the panels that overlap another face are named, in order" (seed: u32) {
  var rng = random.new(seed), expected = List<Text>()
  given = roofs.draw_building(edit rng)
  listed = arrays.find(layout.of(given), limits).flat_map(array => array.members)
  notes = texts(given).filter(note => note.starts_with("Seen from above"))
  for face in given.faces {
    for other in given.faces.filter(other => other.id != face.id) {
      start = "Seen from above, the face {other.id} overlaps"
      end = "of {face.id}. Check which is on top."
      text = notes.filter(note => note.starts_with(start) and note.ends_with(end)).join(" ")
      expect_names_those_over(text, only(given, face), [roof_model.shadow_on(face, other)])
      ids = listed.map(at => given.panels[at].id).filter(id => text.contains(id))
      if ids.is_empty() { continue }
      expected.push(
        "{start} {if ids.size == 1 { "panel" } else { "panels" }} {in_words(ids)} {end}"
      )
    }
  }

  expect notes == expected
}

test "a panel overlaps any face that it shares some area with, and none that it only touches" (
  seed: u32,
) {
  var rng = random.new(seed)
  other = samples.level_face("other", roofs.draw_on_lattice(edit rng))
  for at in 0..16 {
    panel = samples.panel_at("P", at % 4 * 1000 + 500, at / 4 * 1000 + 850)
    var given = on_flat_roof([design.Panel { ..panel, face: "roof" }])
    given.faces.push(other)
    pieces = roof_model.pieces(
      roof_model.beneath(given, panel),
      roof_model.shadow_on(given.faces[0], other),
    )
    expect texts(given).any(note => note.starts_with("Seen from above"))
      == pieces.any(piece => piece.is_in_a and piece.is_in_b)
  }
}

// How far the model finds that a shape reaches into an outline, or out of it. That's none if it
// doesn't at all. The deepest place may be missed, so the truth may be more.
fn depth(shape: [Place], outline: [Place], is_inward: Bool) -> F64? {
  roof_model.pieces(shape, outline)
    .filter(piece => piece.is_in_a and piece.is_in_b == is_inward)
    .map(piece => roof_model.distance_to_outline(piece.place, outline))
    .max()
}

test "in any building, an obstruction that leaves its face is truly told on the others that it overlaps" (
  seed: u32,
  unit: Unit,
) {
  var rng = random.new(seed), given = roofs.draw_building(edit rng)
  for edit face in given.faces {
    for edit obstruction in face.obstructions { obstruction.id += " of {face.id}" }
  }

  records = permit.of(layout.of(given), limits, unit)
  for face in given.faces.filter(face => not only(given, face).panels.is_empty()) {
    level = design.Face { ..face, pitch: 0.0 }
    for owner in given.faces.filter(owner => owner.id != face.id) {
      for obstruction in owner.obstructions {
        start = "On {face.id}, {obstruction.id} is "
        told = records.notes.filter_map(note => note.text.strip_prefix(start))
        plan = roof_model.perimeter_of(level, obstruction)
        (some(past), some(over)) = (
          depth(plan, roof_model.shadow_on(level, owner), false),
          depth(plan, roof_model.outline_of(level), true),
        ) else {
          expect told.is_empty()
          continue
        }

        // Other tests are about the 1 mm that's let off.
        if told.is_empty() and min(past, over) < 1500.0 { continue }
        expect told.size == 1
        expect_true_approach(
          told[0],
          only(given, face),
          roof_model.perimeter_of(face, obstruction),
          records,
        )
      }
    }
  }
}

test "an obstruction that only touches an outline, to within 1 mm, doesn't pass it or overlap it" (
  seed: u32,
) {
  var rng = random.new(seed)
  [owner, face] = ["owner", "roof"].map(
    id => samples.level_face(id, roofs.draw_on_lattice(edit rng))
  ) else panic("there are two")
  (x, y) = (face.outline[0].x, face.outline[0].y)
  var given = on_flat_roof([design.Panel { ..samples.panel_at("P", 0, 0), x, y, face: "roof" }])
  for _ in 0..20 {
    var outline = roofs.draw_lattice_box(edit rng)
    plan = roof_model.perimeter_of(face, design.Obstruction { id: "vent", outline })
    counts = depth(plan, roof_model.shadow_on(face, owner), false) is not none
      and depth(plan, roof_model.outline_of(face), true) is not none
    for edit corner in outline {
      corner.x += design.Millimeters.units(rng.between(-700, 700))
      corner.y += design.Millimeters.units(rng.between(-700, 700))
    }

    vent = design.Obstruction { id: "vent", outline }
    given.faces = [design.Face { ..owner, obstructions: [vent] }, face]
    expect texts(given).count(note => note.starts_with("On roof, vent is"))
      == if counts { 1 } else { 0 }
  }
}
