// How the records are printed, as tables and as JSON.
import json
import random
import server/scenarios { CommandResult, run_command }
import ../clearances { Unit }
import ../layout
import ../main { with_tool }
import ../permit
import ../printed
import ../roofs
import ../samples { on_flat_roof, panel_at }

test "the tables and the JSON both show the records of any building" (seed: u32, units: Unit)
    with scenarios {
  var rng = random.new(seed)
  given = roofs.draw_building(edit rng)
  records = permit.of(layout.of(given), samples.limits, units)
  input = json.encode(given)
  with_tool(() => {
    printed.expect_shows(run_command("- --units {units.name}", input: input).stdout, records)
    as_json = run_command("- --units {units.name} --format json", input: input).stdout
    expect json.decode_strict<permit.Permit>(as_json) == records
  })
}

test "the same records are printed as JSON" with scenarios {
  expected = """
    \{"panels":1,"watts":400.00,"units":"inches",
    "faces":[\{"id":"roof","pitch":0,"azimuth":180,"arrays":1,"panels":1,"watts":400.00}],
    "arrays":[\{"id":"A1","face":"roof","model":"M400","orientation":"portrait",
    "tilt":0,"azimuth":180,"rows":1,"columns":1,"watts":400.00,
    "clearances":[\{"edge":"eave","distance":84},\{"edge":"ridge","distance":1029},
    \{"edge":"rake","distance":59}],"panel_ids":[["P1"]]}],
    "wiring_groups":[],"notes":[\{"kind":"unwired","text":"No wiring is given for panel P1."}]}
    """
  with_tool(() => {
    expect run_command("one.json --format json --units inches")
      == CommandResult { stdout: "{json.pretty(expected.replace("\n", ""))}\n" }
  })
}

test "the JSON leaves out the input of a wiring group that has none" with scenarios {
  chain = each("a1>a2", "a1>a2>X")
  input = json.encode(on_flat_roof(samples.wired(samples.pictured("##"), chain)))
  with_tool(() => {
    output = run_command("- --format json", input: input).stdout
    expect output.contains(`"id": "W1"`) and output.contains(`"input"`) == chain.ends_with("X")
  })
}

test "a design with no panels has empty tables" with scenarios {
  with_tool(() => {
    result = run_command("-", input: json.encode(on_flat_roof([])))
    expect result.exit_code == 0 and result.stdout.starts_with("TOTAL\n0 panels, 0 W\n")
    expect result.stdout.count("None.") == 5
  })
}

test "an id can't add lines to the tables, or control the terminal" with scenarios {
  input = json.encode(on_flat_roof([panel_at("P\n1\u{1b}", 2000, 3000)]))
  with_tool(() => {
    output = run_command("-", input: input).stdout
    expect output.lines().size == run_command("one.json").stdout.lines().size
    expect not output.contains("\u{1b}")
  })
}
