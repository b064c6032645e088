// These tests run the real main on a simulated machine. They're about its command line and the
// example, and those in command/ are about what it prints.
import json
import random
import server/scenarios { CommandResult, run_command, write_file }
import ./samples { on_flat_roof, panel_at }

pub fn with_tool(scene: fn()) {
  export = json.encode(on_flat_roof([panel_at("P1", 2000, 3000)]))
  scenarios.run(main, autostart: false, files: [("one.json", export.bytes)], scene)
}

test "a design is read from a file" with scenarios {
  with_tool(() => {
    expected = """
      TOTAL
      1 panel, 400 W

      ROOF FACES
      Face  Pitch  Azimuth  Arrays  Panels  Watts
      roof      0      180       1       1    400

      ARRAYS
      Array  Face  Model  Orientation  Top left  Tilt  Azimuth  Rows  Columns  Panels  Watts
      A1     roof  M400   portrait     P1           0      180     1        1       1    400

      CLEARANCES (mm, rounded down)
      Array  To eave  To ridge  To rake
      A1        2150     26150     1500

      WIRING GROUPS
      None.

      DETAILS THAT THE FORM CAN'T EXPRESS
      - No wiring is given for panel P1.

      """
    expect run_command("one.json") == CommandResult { stdout: expected }
    expect run_command("one.json --units inches").stdout
      .contains("A1          84      1029       59\n")
  })
}

test "a bad design exits with 1, and a bad command line or a missing file with 2" with scenarios {
  with_tool(() => {
    expect run_command("-", input: "\{}")
      == CommandResult { exit_code: 1, stderr: "permit-tables: \"models\": is needed\n" }
    expect run_command("x")
      == CommandResult { exit_code: 2, stderr: "permit-tables: \"x\": no such file or folder\n" }
    expect run_command("").exit_code == 2
  })
}

test "a second --rules is refused, even for the same file, though other options may repeat"
    with scenarios {
  second = each("--rules town.json", "--rules=town.json", "--rules state.json")
  with_tool(() => {
    write_file("state.json", `{"units": "mm", "setbacks": {"eave": 5000}}`)
    write_file("town.json", `{"units": "mm"}`)
    refused = run_command("--rules state.json one.json {second}")
    expect refused.exit_code == 2 and refused.stdout == "" and refused.stderr.contains("--rules")
    expect run_command("one.json --units inches --format json --units mm --format text")
      == run_command("one.json")

    // After `--`, it's a design's name.
    write_file("--rules", json.encode(on_flat_roof([])))
    expect run_command("--rules town.json -- --rules").exit_code == 0
  })
}

test "on any command line, the rules that are given are checked, or else it's refused" (seed: u32)
    with scenarios {
  var rng = random.new(seed), words: List<Text> = ["one.json"], files = List<Text>()
  for _ in 0..rng.below(4) {
    files.push(if rng.chance(0.5) { "state.json" } else { "town.json" })
    words.push("--rules{if rng.chance(0.5) { " " } else { "=" }}{files[files.size - 1]}")
  }

  for _ in 0..rng.below(3) { words.extend(["--units inches", "--max-gap=10"]) }
  rng.shuffle(edit words)
  expected: u8 = if files.size > 1 { 2 } else if files.has("state.json") { 4 } else { 0 }
  with_tool(() => {
    write_file("state.json", `{"units": "mm", "setbacks": {"eave": 5000}}`)
    write_file("town.json", `{"units": "mm"}`)
    expect run_command(words.join(" ")).exit_code == expected
  })
}

const house: [u8] = embed "../examples/house.json"
const house_tables: [u8] = embed "../examples/house.txt"

test "the example house" with scenarios {
  with_tool(() => {
    expect run_command("-", input: house) == CommandResult { stdout: house_tables.utf8_lossy() }
  })
}

const house_rules: [u8] = embed "../examples/rules.json"

test "the example house fails one of the example rules, as README.md shows" with scenarios {
  added = """

    FIRE ACCESS (in, rounded down)
    Panels cover 32.5% of the roof.
    Face   Check        Result  Needs  Has
    south  ridge        pass       18   30
    south  obstruction  pass       12   26
    south  pathway      pass       36   38
    east   pathway      fail       36   25
    - The pathway check of east fails at panels E1 and E3.

    """
  with_tool(() => {
    write_file("rules.json", house_rules)
    expect run_command("- --rules rules.json", input: house)
      == CommandResult { exit_code: 4, stdout: house_tables.utf8_lossy() + added }
  })
}

// With these two, the house has every part of the format for a thorough run to damage.
test "the example house, with a round vent and a panel that names its face" with scenarios {
  vent = `{"id": "vent", "x": 500, "y": 3040, "diameter": 159}`
  input = house.utf8_lossy()
    .replace(`"obstructions": [`, `"obstructions": [` + vent + ",")
    .replace(`"id": "E1",`, `"id": "E1", "face": "east",`)
  expected = house_tables.utf8_lossy()
    .replace("- On south,", "- On south, vent is 400 mm from the nearest array, A1.\n- On south,")
  with_tool(() => {
    expect run_command("-", input: input) == CommandResult { stdout: expected }
  })
}
