import random
import ./design { Design }
import ./houses
import ./roof_model
import ./roofs
import ./samples { flat_face, on_flat_roof, panel_at }

fn covered(given: Design) -> Percent { of(layout.of(given)) }

// One panel of 1000 by 1700.
fn one_panel_on(faces: [design.Face]) -> Design {
  Design { ..on_flat_roof([design.Panel { ..panel_at("P", 500, 850), face: "roof" }]), faces }
}

test "an exact share isn't changed, and a hair more is rounded up" {
  var given = one_panel_on([flat_face("roof", 0, 0, 2000, 3400)])
  expect covered(given) == 25
  given.faces[0].outline[2].y -= 0.001
  expect covered(given) == 25.1
}

test "a panel counts as it's seen from above, whatever its roof's pitch" {
  var given = one_panel_on([design.Face { ..flat_face("roof", 0, 0, 2000, 3400), pitch: 10.0 }])
  given.panels[0].tilt = 45.0
  expect covered(given) == 17.7

  // This is a hair more than an eighth.
  given.panels[0].tilt = 59.9999999999999
  expect covered(given) == 12.6
}

test "a face with no panels is roof, and so is what's under an obstruction" {
  var given =
    one_panel_on([flat_face("roof", 0, 0, 2000, 3400), flat_face("shed", 0, 0, 4000, 3400)])
  given.faces[0].obstructions = [houses.obstruction("vent", [(0, 2000), (900, 2000), (0, 3000)])]
  expect covered(given) == 12.5
}

test "it's 0 with no panels, and at most 100, even if the roof has no area" {
  expect covered(on_flat_roof([])) == 0 and covered(Design { ..on_flat_roof([]), faces: [] }) == 0
  expect covered(one_panel_on([flat_face("roof", 500, 0, each(500, 600), 900)])) == 100
}

test "on any building, it's the model's share, rounded up" (seed: u32) {
  var rng = random.new(seed)
  given = roofs.draw_building(edit rng)
  shadows = given.panels.sum(panel => roof_model.area_beneath(given, panel))
  truth = min(100.0 * shadows / roof_model.area_inside(given.faces), 100.0)
  expect truth - 1e-9 <= F64(covered(given)) < truth + 0.100001
}
