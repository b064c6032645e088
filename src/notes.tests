import random
import ./array_search
import ./design { Design }
import ./houses
import ./roof_model { Place }
import ./roofs
import ./samples { box, flat_face, limits, on_flat_roof, only, pictured, tidy, wired }

fn texts(given: Design) -> List<Text> {
  site = layout.of(given)
  list(site, array_search.find(site, limits), wiring.trace_all(site.panels), :mm)
    .map(note => note.text)
}

expect texts(tidy()).is_empty()

test "a grid that had to be divided" {
  expect texts(on_flat_roof(wired(pictured("#..#/##"), "a1>b1>b2>a4>X")))
    == ["A1 and A2 are built as one grid, which isn't a full rectangle."]
}

test "panels that are out of line, across or up" {
  var given = tidy()
  given.panels[3].x += 4.9
  expect texts(given).is_empty()
  if each(false, true) { given.panels[0].x -= 12.2 } else { given.panels[0].y += 12.2 }
  expect texts(given) == ["A1 has panels up to 13 mm out of line."]
}

test "a straight row isn't out of line because its roof faces a slightly different way" {
  var given = on_flat_roof(wired(pictured("###"), "a1>a2>a3>X"))
  given.faces[0].azimuth = 181.0
  expect texts(given).is_empty()
}

test "angles that vary, or aren't the roof's" {
  var given = tidy()
  if each(false, true) { given.panels[1].tilt = 1.0 } else { given.panels[1].azimuth = 179.0 }
  expect texts(given) == ["A1 has panels at slightly different angles. The median is listed."]
  for edit panel in given.panels {
    panel.tilt = 10.0
    panel.azimuth = 180.0
  }

  expect texts(given)
    == ["A1 doesn't lie flat on roof. Its clearances are from the roof beneath it."]
}

test "on a level roof, a level panel lies flat whichever way it points" {
  var given = tidy()
  given.faces[0].azimuth = 45.0
  expect texts(given).is_empty()
}

test "panels that hang over an edge, but not those that touch it" {
  expect texts(Design { ..tidy(), faces: [flat_face("roof", 1500, 0, 9000, 30_000)] }).is_empty()
  expect texts(Design { ..tidy(), faces: [flat_face("roof", 1501, 0, 9000, 30_000)] })
    == ["A1 crosses the rake of roof at panels a1 and b1. Its clearance is listed as 0."]
}

test "a panel that hangs 1 mm over the ridge overlaps the other side, and less is ignored" {
  faces = [flat_face("south", 0, 0, 9000, 20_850), flat_face("north", 0, 20_850, 9000, 30_000)]
  var given = Design { ..tidy(), faces }
  given.faces[0].obstructions = [houses.obstruction("chimney", box(1600, 18_000, 1700, 18_100))]
  given.panels[1].y += 0.999
  expect texts(given) == ["On south, chimney is under panel b1."]
  given.panels[1].y += 0.001
  expect texts(given) == [
    "A1 crosses the ridge of south at panel a2. Its clearance is listed as 0.",
    "Seen from above, the face north overlaps panel a2 of south. Check which is on top.",
    "On south, chimney is under panel b1.",
  ]
}

test "wiring that's unfinished" {
  expect texts(on_flat_roof(wired(pictured("#####"), "a1>a2"))) == [
    "No wiring is given for panels a3, a4 and a5.",
    "W1 reaches no inverter input. It stops at panel a2.",
  ]
}

test "strings that are mixed or unequal" {
  expect texts(on_flat_roof(wired(pictured("##o"), "a1>X a2>a3>X"))) == [
    "W2 has M400 and M327 in the same string.",
    "W1 and W2 share the input X, with strings of different lengths or models.",
  ]
}

test "a string that runs across faces" {
  faces = [flat_face("west", 0, 0, 2510, 30_000), flat_face("east", 2510, 0, 9000, 30_000)]
  expect texts(Design { ..tidy(), faces })
    == ["W1's string from panel a1 runs across west and east."]
}

test "on any roof, the panels that hang over each kind of edge are named" (seed: u32) {
  var rng = random.new(seed)
  given = roofs.draw(edit rng)
  (face, notes) = (given.faces[0], texts(given))
  for kind in EdgeKind.all {
    var edges = List<List<Place>>()
    for at, corner in face.outline {
      if corner.edge == kind {
        edges.push(roof_model.side_of(roof_model.outline_of(face), at))
      }
    }

    text = notes.filter(note => note.contains(" crosses the {kind.name} ")).join(" ")
    roof_model.expect_names_those_over(text, given, edges)
  }
}

test "in any building, the panels that overlap another face are named, in order" (seed: u32) {
  var rng = random.new(seed), expected = List<Text>()
  given = roofs.draw_building(edit rng)
  listed = array_search.find(layout.of(given), limits).flat_map(array => array.members)
  notes = texts(given).filter(note => note.starts_with("Seen from above"))
  for face in given.faces {
    for other in given.faces.filter(other => other.id != face.id) {
      start = "Seen from above, the face {other.id} overlaps"
      end = "of {face.id}. Check which is on top."
      text = notes.filter(note => note.starts_with(start) and note.ends_with(end)).join(" ")
      roof_model.expect_names_those_over(text, only(given, face), [
        roof_model.shadow_on(face, other),
      ])
      ids = listed.map(at => given.panels[at].id).filter(id => text.contains(id))
      if ids.is_empty() { continue }
      expected.push(
        "{start} {if ids.size == 1 { "panel" } else { "panels" }} {in_words(ids)} {end}"
      )
    }
  }

  expect notes == expected
}

test "a panel overlaps any face that it shares some area with, and none that it only touches" (
  seed: u32,
) {
  var rng = random.new(seed)
  other = samples.level_face("other", roofs.draw_on_lattice(edit rng))
  for at in 0..16 {
    panel = samples.panel_at("P", at % 4 * 1000 + 500, at / 4 * 1000 + 850)
    var given = on_flat_roof([design.Panel { ..panel, face: "roof" }])
    given.faces.push(other)
    pieces = roof_model.pieces(
      roof_model.beneath(given, panel),
      roof_model.shadow_on(given.faces[0], other),
    )
    expect texts(given).any(note => note.starts_with("Seen from above"))
      == pieces.any(piece => piece.is_in_a and piece.is_in_b)
  }
}
