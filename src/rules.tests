const town = """
  \{"units": "inches", "setbacks": \{"ridge": 18, "rake": 24, "obstruction": 12},
   "crowded": \{"above": 33, "setbacks": \{"ridge": 36, "rake": 6, "hip": 9}}, "pathway": 40}
  """

fn summary(given: Rules, covered: Percent) -> Text {
  Subject.all
    .filter_map(subject => given.needs(subject, covered).map(needs => "{subject.name} {needs}"))
    .join(", ")
}

// Why the rules are refused once `from` is changed to `to`.
fn refusal(from: Str, to: Str) -> Text {
  _ = read(town.replace(from, to)) catch e { return e.public_message() }
  "accepted"
}

test "past the limit, crowded setbacks replace those of the same name, and the others all apply" {
  expect summary(read(town), 33) == "ridge 18, rake 24, obstruction 12, pathway 40"
  expect summary(read(town), 33.1) == "ridge 36, hip 9, rake 6, obstruction 12, pathway 40"
}

test "each setback is about what it names" {
  name = each("eave", "ridge", "hip", "valley", "rake", "wall", "parapet", "obstruction")
  expect summary(read(`{"units": "mm", "setbacks": {"NAME": 7}}`.replace("NAME", name)), 0)
    == "{name} 7"
  expect Subject.from_name(name)?.edge == EdgeKind.from_name(name)
}

test "only the units are needed, though crowded needs both its parts" {
  expect summary(read(`{"units": "mm"}`), 100) == ""
  expect refusal(`"units": "inches",`, "") == `"units": is needed`
  expect refusal(`"above": 33,`, "") == `"crowded.above": is needed`
  expect refusal(`, "setbacks": {"ridge": 36, "rake": 6, "hip": 9}`, "")
    == `"crowded.setbacks": is needed`
}

test "a distance is a whole number from 1 to 10,000" {
  (place, number) = each(("setbacks.ridge", "18"), ("setbacks.hip", "9"), ("pathway", "40"))
  expect refusal(number, each("1", "10000")) == "accepted"
  expect refusal(number, each("0", "-1", "10001", "1.5", `"18"`, "null", "true")).contains(place)
}

test "the limit is from 0 to 100, with up to one decimal" {
  expect refusal("33", each("0", "33.3", "100.0")) == "accepted"
  expect refusal("33", each("-0.1", "100.1", "33.33", `"33"`, "null")).contains("crowded.above")
}

test "a name that's unknown or repeated is refused, and so is a null" {
  expect refusal("pathway", "path").contains("path")
  expect refusal("obstruction", each("chimney", "pathway", "ridge")) != "accepted"
  expect refusal(`"above"`, `"below": 1, "above"`).contains("below")
  expect refusal("inches", "feet").contains("units")
  name = each("setbacks", "crowded")
  expect read(`{"units": "mm", "NAME": null}`.replace("NAME", name)) fails json.Error { .. }
}
