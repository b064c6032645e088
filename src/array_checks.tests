import ./array_search { find }
import ./design
import ./samples { limits, on_flat_roof, panel_at, pictured }
import ./slopes { Slope }

test "the check refuses a lost panel, a repeated one, a gap, and a mix of faces or models" {
  site = layout.of(on_flat_roof(pictured("##")))
  good = find(site, limits)[0]
  expect obey_rules([good], site.panels)
  expect not obey_rules([Array { ..good, columns: 1, members: [0] }], site.panels)
  expect not obey_rules([Array { ..good, members: [0, 0] }], site.panels)
  expect not obey_rules([Array { ..good, rows: 2 }], site.panels)
  expect not obey_rules([good], [site.panels[0], Panel { ..site.panels[1], face: 1 }])
  expect not obey_rules([good], [site.panels[0], Panel { ..site.panels[1], model: 1 }])
}

// Whether the check takes these panels, in this order, for an array of 2 by 3.
fn passes_as_2_by_3(
  panels: [design.Panel],
  frame: Slope = Slope { tilt: 0.0, azimuth: 180.0 },
) -> Bool {
  good = find(layout.of(on_flat_roof(pictured("###/###"))), limits)[0]
  is_lined_up(Array { ..good, frame }, layout.of(on_flat_roof(panels)), limits)
}

test "the check refuses six panels that don't stand as 2 by 3" {
  expect passes_as_2_by_3(pictured("###/###"))
  expect not passes_as_2_by_3(pictured("###/###").reversed())
  picture = each("######", "##/##/##", "##.#/##.#", "###/.../###", "###/.###", "####/##")
  expect not passes_as_2_by_3(pictured(picture))
}

test "the check refuses a panel that's nudged too far, or turned another way" {
  var panels = pictured("###/###")
  edit panel = panels[each(0..6)]
  match each(0..5) {
    0 => panel.x += each(-51, 51)
    1 => panel.y += each(-51, 51)
    2 => panel.orientation = :landscape
    3 => panel.tilt = 2.1
    else => panel.azimuth = 182.1
  }

  expect not passes_as_2_by_3(panels)
}

test "the check refuses rows that only fit when they're seen along another slope" {
  expect not passes_as_2_by_3(pictured("###/###"), Slope { tilt: 10.0, azimuth: 180.0 })
  expect not passes_as_2_by_3(pictured("###/###").reversed(), Slope { tilt: 0.0, azimuth: 0.0 })
}
