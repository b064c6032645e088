import ./design { Design }
import ./samples { flat_face, limits, on_flat_roof, pictured, wired }

fn texts(given: Design) -> List<Text> {
  site = layout.of(given)
  list(site, arrays.find(site, limits), wiring.trace_all(site.panels)).map(note => note.text)
}

// Two rows of two, in one string. The left column's side is at 1500.
fn tidy() -> Design { on_flat_roof(wired(pictured("##/##"), "a1>a2>b2>b1>X")) }

expect texts(tidy()).is_empty()

test "a grid that had to be divided" {
  expect texts(on_flat_roof(wired(pictured("#..#/##"), "a1>b1>b2>a4>X")))
    == ["A1 and A2 are built as one grid, which isn't a full rectangle."]
}

test "panels that are out of line, across or up" {
  var given = tidy()
  given.panels[3].x += 4.9
  expect texts(given).is_empty()
  if each(false, true) { given.panels[0].x -= 12.2 } else { given.panels[0].y += 12.2 }
  expect texts(given) == ["A1 has panels up to 13 mm out of line."]
}

test "angles that vary, or aren't the roof's" {
  var given = tidy()
  if each(false, true) { given.panels[1].tilt = 1.0 } else { given.panels[1].azimuth = 179.0 }
  expect texts(given) == ["A1 has panels at slightly different angles. The median is listed."]
  for edit panel in given.panels {
    panel.tilt = 10.0
    panel.azimuth = 180.0
  }

  expect texts(given)
    == ["A1 doesn't lie flat on roof. Its clearances are from the roof beneath it."]
}

test "panels that hang over an edge, but not those that touch it" {
  expect texts(Design { ..tidy(), faces: [flat_face("roof", 1500, 0, 9000, 30_000)] }).is_empty()
  expect texts(Design { ..tidy(), faces: [flat_face("roof", 1501, 0, 9000, 30_000)] })
    == ["A1 crosses the rake of roof at panels a1 and b1. Its clearance is listed as 0."]
}

test "wiring that's unfinished" {
  expect texts(on_flat_roof(wired(pictured("#####"), "a1>a2"))) == [
    "No wiring is given for panels a3, a4 and a5.",
    "W1 reaches no inverter input. It stops at panel a2.",
  ]
}

test "strings that are mixed or unequal" {
  expect texts(on_flat_roof(wired(pictured("##o"), "a1>X a2>a3>X"))) == [
    "W2 has M400 and M327 in the same string.",
    "W1 and W2 share the input X, with strings of different lengths or models.",
  ]
}

test "a string that runs across faces" {
  faces = [flat_face("west", 0, 0, 2510, 30_000), flat_face("east", 2510, 0, 9000, 30_000)]
  expect texts(Design { ..tidy(), faces })
    == ["W1's string from panel a1 runs across west and east."]
}
