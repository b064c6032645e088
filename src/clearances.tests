import random
import ./array_search
import ./design { Design, Face }
import ./roof_model
import ./roofs
import ./samples { flat_face, limits, on_flat_roof, panel_at }

fn summary(given: Design, unit: Unit = :mm) -> Text {
  site = layout.of(given)
  of(site, array_search.find(site, limits)[0], unit)
    .map(clearance => "{clearance.edge.name} {clearance.distance}")
    .join(", ")
}

// The panel is 1000 by 1700, so its left side is at `left`.
fn rake_clearance(left: design.Coordinate, unit: Unit) -> Text {
  summary(on_flat_roof([design.Panel { ..panel_at("P", 0, 15_000), x: left + 500 }]), unit)
      .split(' ')
      .last()
    else "none"
}

test "a clearance is rounded down, and an exact one isn't changed" {
  expect rake_clearance(900, :mm) == "900" and rake_clearance(899.999, :mm) == "899"
  expect rake_clearance(914.4, :inches) == "36" and rake_clearance(914.399, :inches) == "35"
}

test "a panel that touches an edge or hangs over it has no clearance" {
  expect rake_clearance(0, :mm) == "0" and rake_clearance(-200, :mm) == "0"
}

test "it's measured from the nearest panel, and not from the grid" {
  expect summary(on_flat_roof([panel_at("P1", 2000, 3000), panel_at("P2", 3020, 2970)]))
    == "eave 2120, ridge 26150, rake 1500"
}

test "it's measured along the slope" {
  // The cosine of 30 degrees makes the face 6928.2 long, with the panel's center 2309.4 up it.
  given = Design {
    ..on_flat_roof([design.Panel { ..panel_at("P", 2000, 2000), tilt: 30.0 }]),
    faces: [Face { ..flat_face("south", 0, 0, 9000, 6000), pitch: 30.0 }],
  }

  expect summary(given) == "eave 1459, ridge 3768, rake 1500"
}

test "a distance that's a hair under a whole number isn't rounded up to it" {
  // The eave is 1000 / cos(59.999999999 degrees) - 850 away, which is 1149.99999994.
  given = Design {
    ..on_flat_roof([design.Panel { ..panel_at("P", 2000, 1000), tilt: 59.999999999 }]),
    faces: [Face { ..flat_face("south", 0, 0, 9000, 6000), pitch: 59.999999999 }],
  }

  expect summary(given).starts_with("eave 1149,")
}

test "a panel on a rack is measured by the roof that's beneath it" {
  // It faces east, and covers 1700 * cos(20 degrees), or 1597.5, from east to west.
  racked = design.Panel { ..panel_at("P", 2000, 3000), tilt: 20.0, azimuth: 90.0 }
  expect summary(on_flat_roof([racked])) == "eave 2500, ridge 26500, rake 1201"
}

test "a hip is measured square to it, from the nearest corner" {
  var given = on_flat_roof([panel_at("P", 10_000, 3000)])
  given.faces[0].outline.truncate(3)
  given.faces[0].outline[2].edge = :hip

  // The top left corner is at (9500, 3850), and (9500 - 3850) / sqrt(2) is 3995.2.
  expect summary(given) == "eave 2150, hip 3995, rake 19500"
}

// Whole millimeters would hide nearly every slip in the slack.
test "on any roof, a panel's gap to an edge is right to a few micrometers, and never more" (
  seed: u32,
) {
  var rng = random.new(seed)
  given = roofs.draw(edit rng)
  site = layout.of(given)
  outline = roof_model.outline_of(given.faces[0])
  for at, panel in given.panels {
    for side, edge in site.faces[0].edges {
      line = roof_model.side_of(outline, side)
      truth = roof_model.distance(roof_model.beneath(given, panel), line)
      roof_model.expect_rounded_down(
        max(nearness.least(site.panels, [at], [gaps.Figure.straight(edge.line)]), 0),
        1,
        truth,
        roof_model.longest_side(line),
      )
    }
  }
}
