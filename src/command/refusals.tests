// Designs and rules that are refused.
import json
import server/scenarios { CommandResult, run_command }
import ../design
import ../houses { bungalow, each_to_input, narrow, pitched, row, strung, wide }
import ../main { with_tool }
import ../samples { on_flat_roof, panel_at }
import ./runs { run_on, run_with_rules }

test "a panel that's there twice is refused, and nothing is printed" with scenarios {
  input = json.encode(on_flat_roof([panel_at("P1", 2000, 3000), panel_at("P2", 2000, 3000)]))
  with_tool(() => {
    expect run_command("-", input: input)
      == CommandResult { exit_code: 1, stderr: "permit-tables: panels P1 and P2 overlap\n" }
  })
}

test "so are panels that overlap by a millimeter more than the tolerance" with scenarios {
  panels = each_to_input(strung(narrow, [(2000, 3000), (2949, 3000)], tilt: 0.0))
  with_tool(() => {
    expect run_on(bungalow(panels))
      == CommandResult { exit_code: 1, stderr: "permit-tables: panels P1 and P2 overlap\n" }
  })
}

test "wiring that loops is refused" with scenarios {
  var panels = row(narrow, 2, 2000, 3000, tilt: 0.0)
  panels[1] = design.Panel { ..panels[1], next: "P1", input: none }
  with_tool(() => {
    expect run_on(bungalow(panels))
      == CommandResult { exit_code: 1, stderr: "permit-tables: panel P1 is wired in a loop\n" }
  })
}

test "a face with two corners swapped is refused" with scenarios {
  var face = houses.south()
  face.outline.swap(2, 3)
  with_tool(() => {
    expect run_on(houses.of([face], row(wide, 1, 5000, 1000))) == CommandResult {
      exit_code: 1,
      stderr: "permit-tables: the outline of face south crosses itself\n",
    }
  })
}

test "an obstruction with two corners swapped is refused" with scenarios {
  skylight =
    houses.obstruction("skylight", [(6000, 2000), (7000, 2000), (6000, 3000), (7000, 3000)])
  face = design.Face { ..houses.south(), obstructions: [skylight] }
  with_tool(() => {
    expect run_on(houses.of([face], row(wide, 1, 1500.5, 2000))) == CommandResult {
      exit_code: 1,
      stderr: "permit-tables: the outline of skylight, on face south, crosses itself\n",
    }
  })
}

test "a wrong diameter is refused, and so is an obstruction with both forms" with scenarios {
  south = pitched("south", 0, 8000, [houses.pipe("vent", 4200, 1800, 150)])
  export = json.encode(houses.of([south], row(narrow, 1, 2000, 2000)))
  (diameter, message) = each(
    ("9.999", `"faces[0].obstructions[0].diameter": must be 10 to 10000`),
    (
      `150,"outline":[{"x":4100,"y":1700},{"x":4300,"y":1700},{"x":4200,"y":1900}]`,
      `"faces[0].obstructions[0]": needs either an outline, or x, y and diameter`,
    ),
  )

  with_tool(() => {
    expect run_command("-", input: export.replace("150.000", diameter))
      == CommandResult { exit_code: 1, stderr: "permit-tables: {message}\n" }
  })
}

test "wrong rules exit with 2, say what's wrong, and print no permit" with scenarios {
  given = houses.of([houses.south()], row(wide, 1, 1500.5, 3000))
  (town, message) = each(
    (`{"units": "inches", "setbacks": {"ridge": 0}}`, `"setbacks.ridge": must be 1 to 10000`),
    (`{"units": "mm", "setbacks": {"chimney": 1}}`, `"setbacks.chimney": isn't allowed here`),
  )

  with_tool(() => {
    expect run_with_rules(given, town)
      == CommandResult { exit_code: 2, stderr: "permit-tables: the rules file: {message}\n" }
    expect run_on(given, "--rules x")
      == CommandResult { exit_code: 2, stderr: "permit-tables: \"x\": no such file or folder\n" }
    expect run_command("- --rules rules.json", input: "\{}").exit_code == 2
  })
}
