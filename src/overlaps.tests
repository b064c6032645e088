import random
import ./roof_model
import ./samples { millimeters, on_flat_roof, panel_at }

// Whether this panel can share a roof with one at (5000, 5000).
fn fits(panel: design.Panel, tolerance: Int = 50_000) -> Bool {
  refuse_any(layout.of(on_flat_roof([panel_at("P1", 5000, 5000), panel])), tolerance) catch e {
    expect e.reason == "panels P1 and P2 overlap"
    return false
  }

  true
}

expect not fits(panel_at("P2", 5000, 5000))
expect fits(panel_at("P2", 5950, 5000)) and not fits(panel_at("P2", 5949, 5000))

expect not fits(design.Panel {
  ..panel_at("P2", 6200, 6200),
  model: "M327",
  orientation: :landscape,
})

// Only the boxes around these two overlap.
expect fits(design.Panel { ..panel_at("P2", 6300, 6600), azimuth: 225.0 })

test "a steep panel covers little roof, but still can't be there twice" {
  steep = design.Panel { ..panel_at("P1", 5000, 5000), tilt: 80.0 }
  site = layout.of(on_flat_roof([steep, design.Panel { ..steep, id: "P2" }]))
  expect refuse_any(site, 500_000) fails Refusal { .. }
}

test "level panels of any size and turn are refused if they're well over each other, and not if they're apart" (
  seed: u32,
) {
  var rng = random.new(seed)
  var given = on_flat_roof([panel_at("P1", 9000, 9000), panel_at("P2", 0, 0)])
  for at, edit panel in given.panels {
    given.models[at].width = design.SideMillimeters.units(rng.between(200, 2000) * 100)
    given.models[at].length = design.SideMillimeters.units(rng.between(200, 2000) * 100)
    panel.model = given.models[at].id
    panel.azimuth = rng.float() * 360.0
  }

  for _ in 0..30 {
    (x, y) = (rng.between(5000, 15_000), rng.between(5000, 15_000))
    given.panels[0].x = millimeters(x)
    given.panels[0].y = millimeters(y)
    given.panels[1].x = millimeters(x + rng.between(-2200, 2200))
    given.panels[1].y = millimeters(y + rng.between(-2200, 2200))
    (first, second) = (given.panels[0], roof_model.beneath(given, given.panels[1]))
    if roof_model.distance(roof_model.beneath(given, first), second) > 0.0 {
      expect refuse_any(layout.of(given), 50_000) succeeds
    } else if roof_model.distance(roof_model.beneath(given, first, inset: 51_000.0), second)
        == 0.0 {
      expect refuse_any(layout.of(given), 50_000) fails Refusal { .. }
    }
  }
}

test "long panels that only overlap at their corners are found, wherever they are" {
  var given = on_flat_roof([panel_at("P1", 0, 9000), panel_at("P2", 0, 9000)])
  for edit panel in given.panels { panel.azimuth = 120.0 }
  given.panels[0].x = millimeters(5000 + each(0..20) * 100)
  given.panels[1].x = given.panels[0].x + 1800
  expect refuse_any(layout.of(given), 50_000) fails Refusal { .. }
}
