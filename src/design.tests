import ./samples { on_flat_roof, panel_at }

fn export() -> Text {
  json.encode(on_flat_roof([panel_at("P1", 2000, 3000), panel_at("P2", 4000, 3000)]))
}

// Why the export is refused once `from` is changed to `to`.
fn refusal(from: Str, to: Str) -> Text {
  _ = read(export().replace(from, to)) catch e { return e.reason }
  "accepted"
}

test "watts and positions are read exactly" {
  design = read(export().replace("2000.000", "2000.001"))
  expect design.models[1].watts == 327.55
  expect design.panels[0].x == 2000.001
}

test "an id can't be used twice" {
  expect refusal("P2", "P1") == "two panels have the id P1"
  expect refusal("M327", "M400") == "two models have the id M400"
  var twins = on_flat_roof([])
  twins.faces.push(twins.faces[0])
  expect read(json.encode(twins)) fails Refusal { reason: "two faces have the id roof" }
}

test "a bad value is refused, with where it is" {
  expect refusal(`"tilt":0`, `"tilt":90`) == `"panels[0].tilt": must be 0 to 80 degrees`
  expect refusal("P2", " ") == `"panels[1].id": can't be blank`
  expect refusal("1700.00", "1.7").starts_with(`"models[0].length": must be`)
  expect refusal("327.55", "327.555").starts_with(`"models[1].watts": `)
  expect refusal(`"pitch"`, `"pich":1,"pitch"`).contains("pich")
}

// What's said of an obstruction that has these members besides its id.
fn verdict_on(members: Str) -> Text {
  refusal(`"obstructions":[]`, "\"obstructions\":[\{\"id\":\"vent\"{members}}]")
}

const triangle = `,"outline":[{"x":0,"y":0},{"x":9,"y":0},{"x":0,"y":9}]`

test "an obstruction has an outline, or a center and a diameter, and nothing in between" {
  members = [
    each("", triangle),
    each("", `,"x":1`),
    each("", `,"y":2`),
    each("", `,"diameter":10`),
  ].join("")
  expect verdict_on(members)
    == if members == triangle or members == `,"x":1,"y":2,"diameter":10` {
      "accepted"
    } else {
      `"faces[0].obstructions[0]": needs either an outline, or x, y and diameter`
    }
}

test "a diameter is from 10 to 10,000 mm, with up to 3 decimals" {
  centered = `,"x":1,"y":2,"diameter":`
  for right in ["10", "10.001", "10000.000"] { expect verdict_on(centered + right) == "accepted" }
  for wrong in ["9.999", "10000.001", "150.0001", "0", "-150", "1e400", "null", "[]", `"wide"`] {
    expect verdict_on(centered + wrong).starts_with(`"faces[0].obstructions[0].diameter": `)
  }
}

test "a center is like any other position, and a null isn't taken as left out" {
  expect verdict_on(`,"x":-10000000,"y":0.001,"diameter":10`) == "accepted"
  expect verdict_on(`,"x":10000000.001,"y":2,"diameter":10`).contains("obstructions[0].x")
  expect verdict_on(`,"x":1,"y":2.0001,"diameter":10`).contains("obstructions[0].y")
  expect verdict_on(`,"x":1,"y":2,"diameter":10,"outline":null`).contains("obstructions[0].outline")
  expect verdict_on(triangle + `,"x":null`).contains("obstructions[0].x")
}
