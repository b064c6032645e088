// Obstructions of both forms, from the design to the details and the fire access check.
import random
import ./access
import ./clearances { Unit }
import ./design { Design }
import ./houses { pipe }
import ./permit { Permit }
import ./roof_model { Place }
import ./roofs
import ./rules { Rules }
import ./samples { box, flat_face, limits, on_flat_roof, only, panel_at, pictured, tidy, wired }
import ./lists

fn permit_for(given: Design, needs: rules.Distance = 1) -> Permit {
  town = Rules { units: :mm, setbacks: Map.of_pairs([(rules.Subject.obstruction, needs)]) }
  permit.of(layout.of(given), limits, :mm, town)
}

fn told(records: Permit) -> List<Text> {
  records.notes
    .filter(note => note.kind is :obstruction | :covered_obstruction)
    .map(note => note.text)
}

// All of a design's details, whatever they're about.
fn texts(given: Design) -> List<Text> {
  permit.of(layout.of(given), limits, :mm).notes.map(note => note.text)
}

fn checks(records: Permit) -> List<access.Check> {
  report = records.fire_access else panic("there are rules")
  report.checks
}

fn with_chimney(take given: Design, corners: [(Int, Int)]) -> Design {
  given.faces[0].obstructions.push(houses.obstruction("chimney", corners))
  given
}

test "an obstruction's distance from the nearest array" {
  // The gap in the top row runs from 2500 to 3540.
  given = on_flat_roof(wired(pictured("#.o"), "a1>X a3>Y"))
  expect texts(with_chimney(given, box(2900, 20_000, 3300, 20_400)))
    == ["On roof, chimney is 240 mm from the nearest array, A2."]
}

test "the nearest array needn't be the one that's deepest in an obstruction's box" {
  given = on_flat_roof(wired(pictured("#..o"), "a1>X a4>Y"))
  hook = [(0, 25_000), (0, 26_000), (9000, 26_000), (9000, 20_000), (5600, 20_000), (8000, 25_000)]
  expect texts(with_chimney(given, hook))
    == ["On roof, chimney is 40 mm from the nearest array, A2."]
}

test "of two arrays that are equally near but for rounding, the one whose box is nearer is named" {
  var given = on_flat_roof([
    design.Panel { ..panel_at("P1", 0, 0), x: 20_634.868, y: 22_050.901, azimuth: 253.1 },
    design.Panel { ..panel_at("P2", 0, 0), x: 51_792.152, y: 55_346.301, azimuth: 253.1 },
  ])

  outline: List<design.Position> = [
    design.Position { x: 35_789.479, y: 38_684.534 },
    design.Position { x: 36_227.577, y: 38_274.570 },
    design.Position { x: 36_637.541, y: 38_712.667 },
    design.Position { x: 36_199.443, y: 39_122.631 },
  ]

  given.faces = [design.Face { ..flat_face("roof", 0, 0, 80_000, 80_000), azimuth: 223.1 }]
  given.faces[0].obstructions = [design.Obstruction { id: "vent", outline }]
  expect told(permit_for(given)) == ["On roof, vent is 21513 mm from the nearest array, A2."]
}

test "an obstruction that's partly under panels, wholly under one, or all around them" {
  expect texts(with_chimney(tidy(), box(2400, 20_000, 2700, 20_300)))
    == ["On roof, chimney is under panels a1 and a2."]
  expect texts(with_chimney(tidy(), box(1600, 18_000, 1700, 18_100)))
    == ["On roof, chimney is under panel b1."]
  expect texts(with_chimney(tidy(), box(100, 15_000, 9100, 24_000)))
    == ["On roof, chimney is under panels a1, a2, b1 and b2."]
}

test "other faces' obstructions come after a face's own, in the design's order, and once each" {
  var given = tidy()
  given.faces = [
    flat_face("west", -9000, 0, 0, 9000),
    given.faces[0],
    flat_face("south", 0, -9000, 9000, 0),
  ]
  (own, stray) = (box(1600, 16_000, 2000, 16_400), box(1600, 15_000, 2000, 15_400))

  // It's the same outline, though it runs the other way, and repeats the corner that it starts at.
  redrawn = [stray[2], stray[1], stray[0], stray[3], stray[2]]
  given.faces[0].obstructions = [houses.obstruction("flue", stray), houses.obstruction("vent", own)]
  given.faces[1].obstructions = [houses.obstruction("vent", own)]
  given.faces[2].obstructions = [
    houses.obstruction("flue", redrawn),
    houses.obstruction("vent", stray),
  ]
  expect texts(given) == [
    "On roof, vent is 1030 mm from the nearest array, A1.",
    "On roof, flue is 2030 mm from the nearest array, A1.",
    "On roof, vent is 2030 mm from the nearest array, A1.",
  ]
}

test "an obstruction doesn't count on another face that has its very outline, however it's drawn" {
  same = box(0, 0, 30_000, 30_000)
  var given = tidy()
  given.faces.push(flat_face("west", -9000, 0, 0, 9000))
  outline = each(same, [same[2], same[1], same[0], same[3], same[2]])
  given.faces[1].obstructions = [houses.obstruction("wing", outline)]
  expect texts(given).is_empty()

  // It does if one corner is a micrometer off, or if the face lists it itself.
  if each(false, true) {
    edit corners = given.faces[1].obstructions[0].outline else panic("it has an outline")
    corners[1].y += 0.001
  } else {
    given.faces[0].obstructions = given.faces[1].obstructions
  }

  expect texts(given) == ["On roof, wing is under panels a1, a2, b1 and b2."]
}

// The panel runs from 4500 to 5500 across, and from 4150 to 5850 up.
fn one_panel(obstructions: [design.Obstruction]) -> Design {
  var given = on_flat_roof([panel_at("P", 5000, 5000)])
  given.faces[0].obstructions = obstructions
  given
}

test "a rim that's just as far as is needed passes, and one that's half a micrometer nearer fails" {
  is_wider = each(false, true)
  (x, y) = each((5900, 5000), (4100, 5000), (5000, 6250), (5000, 3750))
  records = permit_for(one_panel([pipe("vent", x, y, if is_wider { 200.001 } else { 200 })]), 300)
  expect told(records)
    == ["On roof, vent is {if is_wider { 299 } else { 300 }} mm from the nearest array, A1."]
  expect checks(records)[0].verdict == if is_wider { :failed } else { :passed }
}

test "along a pitched roof, a pipe is longer than it's wide" {
  var given = one_panel([pipe("side", 6000, 5000, 199), pipe("above", 5000, 6000, 199.5)])
  given.faces[0].pitch = 60.0
  given.panels[0].tilt = 60.0
  expect told(permit_for(given)) == [
    "On roof, side is 400 mm from the nearest array, A1.",
    "On roof, above is 950 mm from the nearest array, A1.",
  ]
}

test "a pipe is under a panel whose side or corner goes 1 mm into it, and less is let off" {
  (x, y, touching) = each((5505, 5000, 10_000), (5503, 5854, 10_000), (8200, 9450, 9_000_000))
  depth = each(0, 990, 1010)
  records =
    permit_for(one_panel([pipe("vent", x, y, design.Millimeters.units(touching + 2 * depth))]))
  rest = if depth > 1000 { "under panel P" } else { "0 mm from the nearest array, A1" }
  expect told(records) == ["On roof, vent is {rest}."]
}

test "a pipe that's wholly under a panel, or all around it, leaves it 0" {
  records = permit_for(one_panel([pipe("tank", each(5000, 5100), 5000, each(10, 10_000))]))
  expect told(records) == ["On roof, tank is under panel P."]
  [check] = checks(records) else panic("there's one rule")
  expect check.verdict is :failed and check.has == 0 and check.panel_ids == ["P"]
}

test "another face's pipe is told once, unless its id, center or diameter differs" {
  var given = one_panel([pipe("vent", 0, 5000, 200)])
  square = houses.obstruction("vent", box(-100, 4900, 100, 5100))
  strays: List<design.Obstruction> = [
    pipe("vent", 0, 5000, 200),
    pipe("flue", 0, 5000, 200),
    pipe("vent", 10, 5000, 200),
    pipe("vent", 10, 5000, 200),
    pipe("vent", 0, 5000, 200.001),
    square,
  ]

  west = design.Face { ..flat_face("west", -9000, 0, 0, 9000), obstructions: strays }
  given.faces.insert(0, west)
  expect told(permit_for(given))
    == [("vent", 4400), ("flue", 4400), ("vent", 4390), ("vent", 4399), ("vent", 4400)].map(
      ((id, distance)) => "On roof, {id} is {distance} mm from the nearest array, A1."
    )
}

test "a pipe that stays within its own face counts only there" {
  diameter: design.Diameter = each(2000, 2001.998, 2002)
  var given = one_panel([])
  given.faces.push(flat_face("dormer", 9000, 4000, 11_000, 6000))
  given.faces[1].obstructions = [pipe("vent", 10_000, 5000, diameter)]
  records = permit_for(given)
  count = if diameter == 2002 { 1 } else { 0 }
  expect told(records).size == count and checks(records).size == count
}

// Expects `text` to name each panel that's well over the obstruction, and none that's clear of it.
fn expect_names_those_covering(text: Str, obstruction: design.Obstruction, given: Design) {
  face = given.faces[0]
  if obstruction.outline is not none {
    roof_model.expect_names_those_over(text, given, [roof_model.perimeter_of(face, obstruction)])
    return
  }

  for panel in given.panels {
    // The steepest slope stretches an overlap nearly sixfold.
    overlap = roof_model.pipe_depth(face, obstruction, roof_model.beneath(given, panel), true)
    expect if text.contains(panel.id) { overlap > 170.0 } else { overlap < 1010.0 }
  }
}

// Expects `rest`, which ends the obstruction's detail, to be true of a design with one face.
// Returns each panel's distance.
fn expect_true_detail(
  rest: Str,
  obstruction: design.Obstruction,
  given: Design,
  records: Permit,
) -> List<F64> {
  expect_names_those_covering(rest, obstruction, given)
  face = given.faces[0]
  truths = given.panels.map(panel => {
    roof_model.distance_to_obstruction(face, obstruction, roof_model.beneath(given, panel))
  })

  if rest.starts_with("under") { return truths }
  distance = rest.cut(' ').0.to_int() else panic("it starts with the distance")
  (symbol, step) = if records.units is :mm { ("mm", 1000) } else { ("in", 25_400) }
  array = records.arrays.first_where(
    array => rest == "{distance} {symbol} from the nearest array, {array.id}."
  ) else panic("it names an array")

  reach = if obstruction.outline is none {
    0.0
  } else {
    roof_model.longest_side(roof_model.perimeter_of(face, obstruction))
  }

  // The distance is right for the array that's named, and for the whole roof.
  named = lists.positions(truths.size)
    .filter(at => array.panel_ids.any(row => row.has(given.panels[at].id)))
  for found in [truths, named.map(at => truths[at])] {
    truth = found.min() else panic("there's a panel")
    roof_model.expect_rounded_down(distance * step, step, truth, reach)
  }

  truths
}

test "on any roof, each obstruction has its true distance or the panels that cover it" (
  seed: u32,
  unit: Unit,
) {
  var rng = random.new(seed)
  given = roofs.draw(edit rng)
  if given.panels.is_empty() { return }
  records = permit.of(layout.of(given), limits, unit)
  for obstruction in given.faces[0].obstructions {
    start = "On roof, {obstruction.id} is "
    [rest] =
      records.notes.filter_map(note => note.text.strip_prefix(start)) else panic("it has one note")
    _ = expect_true_detail(rest, obstruction, given, records)
  }
}

// How far the model finds that a shape reaches into an outline, or out of it. That's none if it
// doesn't at all. The deepest place may be missed, so the truth may be more.
fn depth(shape: [Place], outline: [Place], is_inward: Bool) -> F64? {
  roof_model.pieces(shape, outline)
    .filter(piece => piece.is_in_a and piece.is_in_b == is_inward)
    .map(piece => roof_model.distance_to_outline(piece.place, outline))
    .max()
}

test "in any building, an obstruction that leaves its face is truly told on the others that it overlaps" (
  seed: u32,
  unit: Unit,
) {
  var rng = random.new(seed), given = roofs.draw_building(edit rng)
  for edit face in given.faces {
    for edit obstruction in face.obstructions { obstruction.id += " of {face.id}" }
  }

  records = permit.of(layout.of(given), limits, unit)
  for face in given.faces.filter(face => not only(given, face).panels.is_empty()) {
    level = design.Face { ..face, pitch: 0.0 }
    for owner in given.faces.filter(owner => owner.id != face.id) {
      for obstruction in owner.obstructions {
        start = "On {face.id}, {obstruction.id} is "
        details = records.notes.filter_map(note => note.text.strip_prefix(start))
        plan = roof_model.perimeter_of(level, obstruction)
        (some(past), some(over)) = (
          depth(plan, roof_model.shadow_on(level, owner), false),
          depth(plan, roof_model.outline_of(level), true),
        ) else {
          expect details.is_empty()
          continue
        }

        // Other tests are about the 1 mm that's let off.
        if details.is_empty() and min(past, over) < 1500.0 { continue }
        expect details.size == 1
        _ = expect_true_detail(details[0], obstruction, only(given, face), records)
      }
    }
  }
}

test "an obstruction that only touches an outline, to within 1 mm, doesn't pass it or overlap it" (
  seed: u32,
) {
  var rng = random.new(seed)
  [owner, face] = ["owner", "roof"].map(
    id => samples.level_face(id, roofs.draw_on_lattice(edit rng))
  ) else panic("there are two")
  (x, y) = (face.outline[0].x, face.outline[0].y)
  var given = on_flat_roof([design.Panel { ..panel_at("P", 0, 0), x, y, face: "roof" }])
  for _ in 0..20 {
    var outline = roofs.draw_lattice_box(edit rng)
    plan = roof_model.perimeter_of(face, design.Obstruction { id: "vent", outline })
    counts = depth(plan, roof_model.shadow_on(face, owner), false) is not none
      and depth(plan, roof_model.outline_of(face), true) is not none
    for edit corner in outline {
      corner.x += design.Millimeters.units(rng.between(-700, 700))
      corner.y += design.Millimeters.units(rng.between(-700, 700))
    }

    vent = design.Obstruction { id: "vent", outline }
    given.faces = [design.Face { ..owner, obstructions: [vent] }, face]
    expect texts(given).count(note => note.starts_with("On roof, vent is"))
      == if counts { 1 } else { 0 }
  }
}

// Whether the model finds that a pipe counts on another face. It's none where the 1 mm that's let
// off may decide, which is farther in at a sharp notch.
fn strays_onto(vent: design.Obstruction, owner: design.Face, face: design.Face) -> Bool? {
  depth = min(
    roof_model.pipe_depth(owner, vent, roof_model.outline_of(owner), false),
    roof_model.pipe_depth(face, vent, roof_model.outline_of(face), true),
  )

  if 990.0 < depth < 4000.0 { none } else { depth > 1000.0 }
}

test "in any building, pipes have the model's details and check, on each face that they count on" (
  seed: u32,
) {
  var rng = random.new(seed), given = roofs.draw_building(edit rng)
  for at in 0..given.faces.size {
    given.faces[at].obstructions =
      List.filled_by(rng.below(4), count => roofs.draw_pipe(edit rng, given, "pipe {at}-{count}"))
  }

  needs = rng.between(1, 10_000)
  records = permit_for(given, needs)
  for face in given.faces {
    alone = only(given, face)
    if alone.panels.is_empty() { continue }
    var nearest = List.filled(alone.panels.size, F64.infinity())
    for owner in given.faces {
      for vent in owner.obstructions {
        notes = told(records)
          .filter_map(note => copy try note.strip_prefix("On {face.id}, {vent.id} is "))
        counts = owner.id == face.id or (strays_onto(vent, owner, face) else (notes.size > 0))
        expect notes.size == if counts { 1 } else { 0 }
        if not counts { continue }
        for at, truth in expect_true_detail(notes[0], vent, alone, records) {
          nearest[at] = min(nearest[at], truth)
        }
      }
    }

    least = nearest.min() else panic("there's a panel")
    made = checks(records).filter(check => check.face == face.id)
    expect made.size == if least == F64.infinity() { 0 } else { 1 }
    [check] = made else continue
    has = check.has else panic("it was checked")
    roof_model.expect_rounded_down(has * 1000, 1000, least, 0.0)
    expect check.verdict == if has >= needs { :passed } else { :failed }
    for at, panel in alone.panels {
      spare = nearest[at] - F64(needs * 1000)
      expect if check.panel_ids.has(panel.id) { spare < 20.0 } else { spare >= -0.001 }
    }
  }
}
