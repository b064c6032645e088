import ./samples { on_flat_roof, panel_at }

fn export() -> Text {
  json.encode(on_flat_roof([panel_at("P1", 2000, 3000), panel_at("P2", 4000, 3000)]))
}

// Why the export is refused once `from` is changed to `to`.
fn refusal(from: Str, to: Str) -> Text {
  _ = read(export().replace(from, to)) catch e { return e.reason }
  "accepted"
}

test "watts and positions are read exactly" {
  design = read(export().replace("2000.000", "2000.001"))
  expect design.models[1].watts == 327.55
  expect design.panels[0].x == 2000.001
}

test "an id can't be used twice" {
  expect refusal("P2", "P1") == "two panels have the id P1"
  expect refusal("M327", "M400") == "two models have the id M400"
  var twins = on_flat_roof([])
  twins.faces.push(twins.faces[0])
  expect read(json.encode(twins)) fails Refusal { reason: "two faces have the id roof" }
}

test "a bad value is refused, with where it is" {
  expect refusal(`"tilt":0`, `"tilt":90`) == `"panels[0].tilt": must be 0 to 80 degrees`
  expect refusal("P2", " ") == `"panels[1].id": can't be blank`
  expect refusal("1700.00", "1.7").starts_with(`"models[0].length": must be`)
  expect refusal("327.55", "327.555").starts_with(`"models[1].watts": `)
  expect refusal(`"pitch"`, `"pich":1,"pitch"`).contains("pich")
}
