import random
import ./roof_model
import ./roofs
import ./samples { flat_face, on_flat_roof, panel_at }

// A main roof that faces south, with a dormer on it that faces east, and a garage beside it.
fn house(panel: design.Panel) -> Design {
  Design {
    models: samples.models(),
    faces: [
      design.Face { ..flat_face("main", 0, 0, 12_000, 8000), pitch: 30.0 },
      design.Face { ..flat_face("dormer", 4000, 2000, 8000, 6000), pitch: 30.0, azimuth: 90.0 },
      flat_face("garage", 12_000, 0, 18_000, 6000),
    ],
    panels: [panel],
  }
}

// The panel's face, or why it has none.
fn outcome(panel: design.Panel) -> Text {
  placed = of(house(panel)) catch e { return e.reason }
  placed.faces[placed.panels[0].face].id
}

test "a panel is on the face beneath it, whatever its tilt" {
  expect outcome(panel_at("P", 2000, 2000)) == "main"
  expect outcome(design.Panel { ..panel_at("P", 15_000, 2000), tilt: 30.0 }) == "garage"
  expect outcome(panel_at("P", 15_000, 7000)) == "panel P isn't on any roof face"
}

test "where faces cover each other, a panel is on the one that it lies flat on" {
  panel = design.Panel { ..panel_at("P", 6000, 4000), tilt: 29.0 }
  expect outcome(panel) == "main"
  expect outcome(design.Panel { ..panel, azimuth: 91.0 }) == "dormer"
  expect outcome(design.Panel { ..panel, tilt: 10.0 })
    == `panel P could be on main or dormer, so give it a "face"`
}

test "a panel may name its face, but only one that it's on" {
  panel = design.Panel { ..panel_at("P", 6000, 4000), tilt: 30.0 }
  expect outcome(design.Panel { ..panel, face: "dormer" }) == "dormer"
  expect outcome(design.Panel { ..panel, face: "garage" })
    == "panel P isn't on a face called garage"
}

test "a panel's model has to be listed" {
  expect of(on_flat_roof([
    design.Panel { ..panel_at("P", 2000, 2000), model: "X" },
  ])) fails Refusal { reason: "panel P has the model X, which isn't listed" }
}

test "a center that's right on the outline is on the face, whichever side that is" {
  (x, y) = each((0, 4000), (2000, 0), (2000, 8000), (12_000, 7000), (12_000, 8000))
  expect outcome(panel_at("P", x, y)) == "main"
  expect outcome(panel_at("P", 2000, 8001)) == "panel P isn't on any roof face"
}

test "on the line between two faces, a panel may name either" {
  face: Text = each("main", "garage")
  expect outcome(design.Panel { ..panel_at("P", 12_000, 3000), face }) == face
}

test "a center that's right on the ridge is on the side that the panel lies flat on" {
  faces = [
    design.Face { ..flat_face("south", 0, 0, 9000, 5000), pitch: 30.0 },
    design.Face { ..flat_face("north", 0, 5000, 9000, 10_000), pitch: 30.0, azimuth: 0.0 },
  ]

  side = each(0..2)
  panel = design.Panel { ..panel_at("P", 3000, 5000), tilt: 30.0, azimuth: faces[side].azimuth }
  expect of(Design { ..on_flat_roof([panel]), faces }).panels[0].face == side
}

test "on the line between two faces that suit it equally, a panel needn't name either" {
  faces = [flat_face("west", 0, 0, 3000, 9000), flat_face("east", 3000, 0, 9000, 9000)]
  panel = design.Panel { ..panel_at("P", 3000, 5000), tilt: each(0.0, 20.0) }
  expect of(Design { ..on_flat_roof([panel]), faces }).panels[0].face == 1
}

test "any outline is refused if two of its edges cross, and not if it only touches itself" (
  seed: u32,
) {
  var rng = random.new(seed)
  sound = roofs.draw_on_lattice(edit rng)
  for moved in 0..sound.size {
    var outline = sound
    outline[moved] = roofs.draw_lattice_point(edit rng)
    obstructions: List<design.Obstruction> = [
      design.Obstruction { id: "vent", outline: sound },
      design.Obstruction { id: "skylight", outline },
    ]

    for (face, what) in [
      (samples.level_face("shed", outline), "face shed"),
      (
        design.Face { ..samples.level_face("shed", sound), obstructions },
        "skylight, on face shed,",
      ),
    ] {
      given = Design { ..on_flat_roof([]), faces: [samples.level_face("main", sound), face] }
      if roof_model.is_tangled(outline) {
        expect of(given) fails Refusal { reason: "the outline of {what} crosses itself" }
      } else {
        expect of(given).faces.size == 2
      }
    }
  }
}
