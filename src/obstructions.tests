// Round obstructions, from the design to the details and the fire access check.
import random
import ./access
import ./arrays
import ./design { Design }
import ./houses { pipe }
import ./permit { Permit }
import ./roof_model
import ./roofs
import ./rules { Rules }
import ./samples { box, flat_face, limits, on_flat_roof, panel_at }

fn permit_for(given: Design, needs: rules.Distance = 1) -> Permit {
  town = Rules { units: :mm, setbacks: Map.of_pairs([(rules.Subject.obstruction, needs)]) }
  permit.of(layout.of(given), limits, :mm, town)
}

fn told(records: Permit) -> List<Text> {
  records.notes
    .filter(note => note.kind is :obstruction | :covered_obstruction)
    .map(note => note.text)
}

fn checks(records: Permit) -> List<access.Check> {
  report = records.fire_access else panic("there are rules")
  report.checks
}

// The panel runs from 4500 to 5500 across, and from 4150 to 5850 up.
fn one_panel(obstructions: [design.Obstruction]) -> Design {
  var given = on_flat_roof([panel_at("P", 5000, 5000)])
  given.faces[0].obstructions = obstructions
  given
}

test "a rim that's just as far as is needed passes, and one that's half a micrometer nearer fails" {
  is_wider = each(false, true)
  (x, y) = each((5900, 5000), (4100, 5000), (5000, 6250), (5000, 3750))
  records = permit_for(one_panel([pipe("vent", x, y, if is_wider { 200.001 } else { 200 })]), 300)
  expect told(records)
    == ["On roof, vent is {if is_wider { 299 } else { 300 }} mm from the nearest array, A1."]
  expect checks(records)[0].verdict == if is_wider { :failed } else { :passed }
}

test "along a pitched roof, a pipe is longer than it's wide" {
  var given = one_panel([pipe("side", 6000, 5000, 199), pipe("above", 5000, 6000, 199.5)])
  given.faces[0].pitch = 60.0
  given.panels[0].tilt = 60.0
  expect told(permit_for(given)) == [
    "On roof, side is 400 mm from the nearest array, A1.",
    "On roof, above is 950 mm from the nearest array, A1.",
  ]
}

test "a pipe is under a panel whose side or corner goes 1 mm into it, and less is let off" {
  (x, y, touching) = each((5505, 5000, 10_000), (5503, 5854, 10_000), (8200, 9450, 9_000_000))
  depth = each(0, 990, 1010)
  records =
    permit_for(one_panel([pipe("vent", x, y, design.Millimeters.units(touching + 2 * depth))]))
  rest = if depth > 1000 { "under panel P" } else { "0 mm from the nearest array, A1" }
  expect told(records) == ["On roof, vent is {rest}."]
}

test "a pipe that's wholly under a panel, or all around it, leaves it 0" {
  records = permit_for(one_panel([pipe("tank", each(5000, 5100), 5000, each(10, 10_000))]))
  expect told(records) == ["On roof, tank is under panel P."]
  [check] = checks(records) else panic("there's one rule")
  expect check.verdict is :failed and check.has == 0 and check.panel_ids == ["P"]
}

test "another face's pipe is told once, unless its id, center or diameter differs" {
  var given = one_panel([pipe("vent", 0, 5000, 200)])
  square = houses.obstruction("vent", box(-100, 4900, 100, 5100))
  strays: List<design.Obstruction> = [
    pipe("vent", 0, 5000, 200),
    pipe("flue", 0, 5000, 200),
    pipe("vent", 10, 5000, 200),
    pipe("vent", 10, 5000, 200),
    pipe("vent", 0, 5000, 200.001),
    square,
  ]

  west = design.Face { ..flat_face("west", -9000, 0, 0, 9000), obstructions: strays }
  given.faces.insert(0, west)
  expect told(permit_for(given))
    == [("vent", 4400), ("flue", 4400), ("vent", 4390), ("vent", 4399), ("vent", 4400)].map(
      ((id, distance)) => "On roof, {id} is {distance} mm from the nearest array, A1."
    )
}

test "a pipe that stays within its own face counts only there" {
  diameter: design.Diameter = each(2000, 2001.998, 2002)
  var given = one_panel([])
  given.faces.push(flat_face("dormer", 9000, 4000, 11_000, 6000))
  given.faces[1].obstructions = [pipe("vent", 10_000, 5000, diameter)]
  records = permit_for(given)
  count = if diameter == 2002 { 1 } else { 0 }
  expect told(records).size == count and checks(records).size == count
}

// Whether the model finds that a pipe counts on another face. It's none where the 1 mm that's let
// off may decide, which is farther in at a sharp notch.
fn strays_onto(vent: design.Obstruction, owner: design.Face, face: design.Face) -> Bool? {
  depth = min(
    roof_model.pipe_depth(owner, vent, roof_model.outline_of(owner), false),
    roof_model.pipe_depth(face, vent, roof_model.outline_of(face), true),
  )

  if 990.0 < depth < 4000.0 { none } else { depth > 1000.0 }
}

// Expects `rest`, which ends a note, to be true of a design with one face. Returns each panel's
// distance.
fn expect_true(rest: Str, vent: design.Obstruction, given: Design, records: Permit) -> List<F64> {
  (face, shapes) = (given.faces[0], given.panels.map(panel => roof_model.beneath(given, panel)))
  for at, panel in given.panels {
    // The steepest slope stretches an overlap nearly sixfold.
    depth = roof_model.pipe_depth(face, vent, shapes[at], true)
    expect if rest.contains(panel.id) { depth > 170.0 } else { depth < 1010.0 }
  }

  truths = shapes.map(shape => roof_model.distance_to_pipe(face, vent, shape))
  if rest.starts_with("under") { return truths }
  distance = rest.cut(' ').0.to_int() else panic("it starts with the distance")
  array = records.arrays.first_where(
    array => rest == "{distance} mm from the nearest array, {array.id}."
  ) else panic("it names an array")
  named = arrays.positions(truths.size)
    .filter(at => array.panel_ids.any(row => row.has(given.panels[at].id)))
  for found in [truths, named.map(at => truths[at])] {
    roof_model.expect_rounded_down(
      distance * 1000,
      1000,
      found.min() else panic("there's a panel"),
      0.0,
    )
  }

  truths
}

test "in any building, pipes have the model's details and check, on each face that they count on" (
  seed: u32,
) {
  var rng = random.new(seed), given = roofs.draw_building(edit rng)
  for at in 0..given.faces.size {
    given.faces[at].obstructions =
      List.filled_by(rng.below(4), count => roofs.draw_pipe(edit rng, given, "pipe {at}-{count}"))
  }

  needs = rng.between(1, 10_000)
  records = permit_for(given, needs)
  for face in given.faces {
    alone = Design { ..given, faces: [face], panels: given.panels.filter(at => at.face == face.id) }
    if alone.panels.is_empty() { continue }
    var nearest = List.filled(alone.panels.size, F64.infinity())
    for owner in given.faces {
      for vent in owner.obstructions {
        notes = told(records)
          .filter_map(note => copy try note.strip_prefix("On {face.id}, {vent.id} is "))
        counts = owner.id == face.id or (strays_onto(vent, owner, face) else (notes.size > 0))
        expect notes.size == if counts { 1 } else { 0 }
        if not counts { continue }
        for at, truth in expect_true(notes[0], vent, alone, records) {
          nearest[at] = min(nearest[at], truth)
        }
      }
    }

    least = nearest.min() else panic("there's a panel")
    made = checks(records).filter(check => check.face == face.id)
    expect made.size == if least == F64.infinity() { 0 } else { 1 }
    [check] = made else continue
    has = check.has else panic("it was checked")
    roof_model.expect_rounded_down(has * 1000, 1000, least, 0.0)
    expect check.verdict == if has >= needs { :passed } else { :failed }
    for at, panel in alone.panels {
      spare = nearest[at] - F64(needs * 1000)
      expect if check.panel_ids.has(panel.id) { spare < 20.0 } else { spare >= -0.001 }
    }
  }
}
