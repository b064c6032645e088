import ./samples { on_flat_roof, panel_at }

// Whether this panel can share a roof with one at (5000, 5000).
fn fits(panel: design.Panel, tolerance: Int = 50_000) -> Bool {
  refuse_any(layout.of(on_flat_roof([panel_at("P1", 5000, 5000), panel])), tolerance) catch e {
    expect e.reason == "panels P1 and P2 overlap"
    return false
  }

  true
}

expect not fits(panel_at("P2", 5000, 5000))
expect fits(panel_at("P2", 5950, 5000)) and not fits(panel_at("P2", 5949, 5000))

expect not fits(design.Panel {
  ..panel_at("P2", 6200, 6200),
  model: "M327",
  orientation: :landscape,
})

// Only the boxes around these two overlap.
expect fits(design.Panel { ..panel_at("P2", 6300, 6600), azimuth: 225.0 })

test "a steep panel covers little roof, but still can't be there twice" {
  steep = design.Panel { ..panel_at("P1", 5000, 5000), tilt: 80.0 }
  site = layout.of(on_flat_roof([steep, design.Panel { ..steep, id: "P2" }]))
  expect refuse_any(site, 500_000) fails Refusal { .. }
}
