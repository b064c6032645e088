// How the records are printed, as tables and as JSON.
import json
import random
import server/scenarios { CommandResult, run_command }
import ../design
import ../houses { bungalow, narrow, row }
import ../clearances { Unit }
import ../layout
import ../main { with_tool }
import ../permit
import ../printed
import ../roofs
import ../samples { on_flat_roof, panel_at }
import ./runs { run_on }

test "the tables and the JSON both show the records of any building" (seed: u32, units: Unit)
    with scenarios {
  var rng = random.new(seed)
  given = roofs.draw_building(edit rng)
  records = permit.of(layout.of(given), samples.limits, units)
  input = json.encode(given)
  with_tool(() => {
    printed.expect_shows(run_command("- --units {units.name}", input: input).stdout, records)
    as_json = run_command("- --units {units.name} --format json", input: input).stdout
    expect json.decode_strict<permit.Permit>(as_json) == records
  })
}

test "unfinished, mixed and unequal strings have their groups and their details" with scenarios {
  loose = row(narrow, 7, 1500, 3000, tilt: 0.0)
    .map(panel => design.Panel { ..panel, next: none, input: none })
  var given = bungalow(samples.wired(loose, "P1>P2>X P3>P4 P6>P7>X"))
  given.models.push(design.Model { ..narrow, id: "N", watts: 365.5 })
  given.panels[6].model = "N"
  expected = """
    TOTAL
    7 panels, 2765.5 W

    ROOF FACES
    Face  Pitch  Azimuth  Arrays  Panels   Watts
    S         0      180       2       7  2765.5

    ARRAYS
    Array  Face  Model  Orientation  Top left  Tilt  Azimuth  Rows  Columns  Panels  Watts
    A1     S     M400   portrait     P1           0      180     1        6       6   2400
    A2     S     N      portrait     P7           0      180     1        1       1  365.5

    CLEARANCES (mm, rounded down)
    Array  To eave  To ridge  To rake
    A1        2150      3150     1000
    A2        2150      3150      880

    WIRING GROUPS
    Group  Input  Arrays  Each string       Strings  Panels  Watts
    W1     X      A1      2 x M400                1       2    800
    W2     X      A1 A2   1 x M400 + 1 x N        1       2  765.5
    W3     -      A1      2 x M400                1       2    800

    DETAILS THAT THE FORM CAN'T EXPRESS
    - No wiring is given for panel P5.
    - W3 reaches no inverter input. It stops at panel P4.
    - W2 has M400 and N in the same string.
    - W1 and W2 share the input X, with strings of different lengths or models.

    """
  with_tool(() => { expect run_on(given) == CommandResult { stdout: expected } })
}

test "the same records are printed as JSON" with scenarios {
  expected = """
    \{"panels":1,"watts":400.00,"units":"inches",
    "faces":[\{"id":"roof","pitch":0,"azimuth":180,"arrays":1,"panels":1,"watts":400.00}],
    "arrays":[\{"id":"A1","face":"roof","model":"M400","orientation":"portrait",
    "tilt":0,"azimuth":180,"rows":1,"columns":1,"watts":400.00,
    "clearances":[\{"edge":"eave","distance":84},\{"edge":"ridge","distance":1029},
    \{"edge":"rake","distance":59}],"panel_ids":[["P1"]]}],
    "wiring_groups":[],"notes":[\{"kind":"unwired","text":"No wiring is given for panel P1."}]}
    """
  with_tool(() => {
    expect run_command("one.json --format json --units inches")
      == CommandResult { stdout: "{json.pretty(expected.replace("\n", ""))}\n" }
  })
}

test "the JSON leaves out the input of a wiring group that has none" with scenarios {
  chain = each("a1>a2", "a1>a2>X")
  input = json.encode(on_flat_roof(samples.wired(samples.pictured("##"), chain)))
  with_tool(() => {
    output = run_command("- --format json", input: input).stdout
    expect output.contains(`"id": "W1"`) and output.contains(`"input"`) == chain.ends_with("X")
  })
}

test "a design with no panels has empty tables" with scenarios {
  with_tool(() => {
    result = run_command("-", input: json.encode(on_flat_roof([])))
    expect result.exit_code == 0 and result.stdout.starts_with("TOTAL\n0 panels, 0 W\n")
    expect result.stdout.count("None.") == 5
  })
}

test "an id can't add lines to the tables, or control the terminal" with scenarios {
  input = json.encode(on_flat_roof([panel_at("P\n1\u{1b}", 2000, 3000)]))
  with_tool(() => {
    output = run_command("-", input: input).stdout
    expect output.lines().size == run_command("one.json").stdout.lines().size
    expect not output.contains("\u{1b}")
  })
}
