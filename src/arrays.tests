import ./design { Design }
import ./samples { flat_face, limits, on_flat_roof, panel_at, pictured }

// Each array's size and first panel.
fn summary(given: Design) -> Text {
  site = layout.of(given)
  find(site, limits)
    .map(array => "{array.rows}x{array.columns}@{site.panels[array.members[0]].id}")
    .join(" ")
}

expect summary(on_flat_roof([])) == ""
expect summary(on_flat_roof(pictured("####/#.##/####"))) == "1x4@a1 1x1@b1 1x2@b3 1x4@c1"

test "two models side by side are two arrays" {
  expect summary(on_flat_roof(pictured("oo#/oo#"))) == "2x2@a1 2x1@a3"
}

test "a grid that runs across two faces is two arrays" {
  faces = [flat_face("west", 0, 0, 3530, 30_000), flat_face("east", 3530, 0, 9000, 30_000)]
  expect summary(Design { ..on_flat_roof(pictured("###/###")), faces }) == "2x2@a1 2x1@a3"
}

test "a panel that's turned or tilted isn't in its neighbors' array" {
  var panels = pictured("###")
  match each(0..3) {
    0 => panels[2] = design.Panel { ..panel_at("a3", 4390, 20_000), orientation: :landscape }
    1 => panels[2].tilt = 10.0
    else => panels[2].azimuth = 0.0
  }

  expect summary(on_flat_roof(panels)) == "1x2@a1 1x1@a3"
}

test "a long row is found whether the face's azimuth is a little off, or the panels' is" {
  var given = on_flat_roof(pictured("############"))
  if each(false, true) {
    given.faces[0].azimuth = 181.5
  } else {
    for edit panel in given.panels { panel.azimuth = 181.5 }
  }

  expect summary(given) == "1x12@a1"
}

test "the check refuses a lost panel, a repeated one, a gap, and a mix of faces or models" {
  site = layout.of(on_flat_roof(pictured("##")))
  good = find(site, limits)[0]
  expect obey_rules([good], site.panels)
  expect not obey_rules([Array { ..good, columns: 1, members: [0] }], site.panels)
  expect not obey_rules([Array { ..good, members: [0, 0] }], site.panels)
  expect not obey_rules([Array { ..good, rows: 2 }], site.panels)
  expect not obey_rules([good], [site.panels[0], Panel { ..site.panels[1], face: 1 }])
  expect not obey_rules([good], [site.panels[0], Panel { ..site.panels[1], model: 1 }])
}
