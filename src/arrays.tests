import random
import ./design { Design }
import ./samples { flat_face, limits, on_flat_roof, panel_at, pictured }

// Each array's size and first panel.
fn summary(given: Design) -> Text {
  site = layout.of(given)
  find(site, limits)
    .map(array => "{array.rows}x{array.columns}@{site.panels[array.members[0]].id}")
    .join(" ")
}

expect summary(on_flat_roof([])) == ""
expect summary(on_flat_roof(pictured("####/#.##/####"))) == "1x4@a1 1x1@b1 1x2@b3 1x4@c1"

test "two models side by side are two arrays" {
  expect summary(on_flat_roof(pictured("oo#/oo#"))) == "2x2@a1 2x1@a3"
}

test "a grid that runs across two faces is two arrays" {
  faces = [flat_face("west", 0, 0, 3530, 30_000), flat_face("east", 3530, 0, 9000, 30_000)]
  expect summary(Design { ..on_flat_roof(pictured("###/###")), faces }) == "2x2@a1 2x1@a3"
}

test "a panel that's turned or tilted isn't in its neighbors' array" {
  var panels = pictured("###")
  match each(0..3) {
    0 => panels[2] = design.Panel { ..panel_at("a3", 4390, 20_000), orientation: :landscape }
    1 => panels[2].tilt = 10.0
    else => panels[2].azimuth = 0.0
  }

  expect summary(on_flat_roof(panels)) == "1x2@a1 1x1@a3"
}

test "a long row is found whether the face's azimuth is a little off, or the panels' is" {
  var given = on_flat_roof(pictured("############"))
  if each(false, true) {
    given.faces[0].azimuth = 181.5
  } else {
    for edit panel in given.panels { panel.azimuth = 181.5 }
  }

  expect summary(given) == "1x12@a1"
}

test "the check refuses a lost panel, a repeated one, a gap, and a mix of faces or models" {
  site = layout.of(on_flat_roof(pictured("##")))
  good = find(site, limits)[0]
  expect obey_rules([good], site.panels)
  expect not obey_rules([Array { ..good, columns: 1, members: [0] }], site.panels)
  expect not obey_rules([Array { ..good, members: [0, 0] }], site.panels)
  expect not obey_rules([Array { ..good, rows: 2 }], site.panels)
  expect not obey_rules([good], [site.panels[0], Panel { ..site.panels[1], face: 1 }])
  expect not obey_rules([good], [site.panels[0], Panel { ..site.panels[1], model: 1 }])
}

// Whether the check takes these panels, in this order, for an array of 2 by 3.
fn passes_as_2_by_3(
  panels: [design.Panel],
  frame: Slope = Slope { tilt: 0.0, azimuth: 180.0 },
) -> Bool {
  good = find(layout.of(on_flat_roof(pictured("###/###"))), limits)[0]
  is_lined_up(Array { ..good, frame }, layout.of(on_flat_roof(panels)), limits)
}

test "the check refuses six panels that don't stand as 2 by 3" {
  expect passes_as_2_by_3(pictured("###/###"))
  expect not passes_as_2_by_3(pictured("###/###").reversed())
  picture = each("######", "##/##/##", "##.#/##.#", "###/.../###", "###/.###", "####/##")
  expect not passes_as_2_by_3(pictured(picture))
}

test "the check refuses a panel that's nudged too far, or turned another way" {
  var panels = pictured("###/###")
  edit panel = panels[each(0..6)]
  match each(0..5) {
    0 => panel.x += each(-51, 51)
    1 => panel.y += each(-51, 51)
    2 => panel.orientation = :landscape
    3 => panel.tilt = 2.1
    else => panel.azimuth = 182.1
  }

  expect not passes_as_2_by_3(panels)
}

test "the check refuses rows that only fit when they're seen along another slope" {
  expect not passes_as_2_by_3(pictured("###/###"), Slope { tilt: 10.0, azimuth: 180.0 })
  expect not passes_as_2_by_3(pictured("###/###").reversed(), Slope { tilt: 0.0, azimuth: 0.0 })
}

test "angles at the very edge of the tolerance pass the check" {
  var panels = pictured("##")
  apart = 2.0 + 1e-9 + F64(each(-8..8)) * 1e-14
  if each(false, true) { panels[1].tilt = apart } else { panels[1].azimuth += apart }
  expect summary(on_flat_roof(panels)) is "1x2@a1" | "1x1@a1 1x1@a2"
}

type Tolerance = Int where 1 <= it <= 500

// The search has to pass the check on any design, since the program stops if it doesn't.
test "scattered panels of any size pass the check, whatever the options" (
  seed: u32,
  tolerance: Tolerance,
) {
  var rng = random.new(seed), given = on_flat_roof([])
  (width, length) = (rng.between(100, 1200), rng.between(100, 1200))
  given.models[0].width = design.SideMillimeters.units(width * 100)
  given.models[0].length = design.SideMillimeters.units(length * 100)
  (nudge, turn) = (rng.below(tolerance), rng.float() * 3.0)
  for at in 0..36 {
    if rng.chance(0.2) { continue }
    x = 2000 + at % 6 * (width + 20) + rng.between(-nudge, nudge)
    y = 2000 + at / 6 * (length + 20) + rng.between(-nudge, nudge)
    (tilt, azimuth) = (rng.float() * turn, 181.0 + rng.float() * turn)
    given.panels.push(design.Panel { ..panel_at("P{at}", x, y), tilt, azimuth })
  }

  options = Limits { tolerance: tolerance * 1000, max_gap: rng.below(1000) * 1000 }
  site = layout.of(given)
  expect find(site, options).all(array => is_lined_up(array, site, options))
}
