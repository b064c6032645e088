// These tests run the real main on a simulated machine.
import json
import random
import server/scenarios { CommandResult, run_command, write_file }
import ./command/runs { Brief, brief, run_on, run_with_rules }
import ./coverage
import ./houses { block, level, narrow, pitched, row, sloping, strung, wide }
import ./printed
import ./roofs
import ./samples { box, on_flat_roof, panel_at }

pub fn with_tool(scene: fn()) {
  export = json.encode(on_flat_roof([panel_at("P1", 2000, 3000)]))
  scenarios.run(main, autostart: false, files: [("one.json", export.bytes)], scene)
}

test "a design is read from a file" with scenarios {
  with_tool(() => {
    expected = """
      TOTAL
      1 panel, 400 W

      ROOF FACES
      Face  Pitch  Azimuth  Arrays  Panels  Watts
      roof      0      180       1       1    400

      ARRAYS
      Array  Face  Model  Orientation  Top left  Tilt  Azimuth  Rows  Columns  Panels  Watts
      A1     roof  M400   portrait     P1           0      180     1        1       1    400

      CLEARANCES (mm, rounded down)
      Array  To eave  To ridge  To rake
      A1        2150     26150     1500

      WIRING GROUPS
      None.

      DETAILS THAT THE FORM CAN'T EXPRESS
      - No wiring is given for panel P1.

      """
    expect run_command("one.json") == CommandResult { stdout: expected }
    expect run_command("one.json --units inches").stdout
      .contains("A1          84      1029       59\n")
  })
}

test "a bad design exits with 1, and a bad command line or a missing file with 2" with scenarios {
  with_tool(() => {
    expect run_command("-", input: "\{}")
      == CommandResult { exit_code: 1, stderr: "permit-tables: \"models\": is needed\n" }
    expect run_command("x")
      == CommandResult { exit_code: 2, stderr: "permit-tables: \"x\": no such file or folder\n" }
    expect run_command("").exit_code == 2
  })
}

test "the options decide what counts as one grid" with scenarios {
  // These are 200 mm apart, and 60 mm out of line.
  input = json.encode(on_flat_roof([panel_at("P1", 2000, 3000), panel_at("P2", 3200, 3060)]))
  with_tool(() => {
    expect run_command("- --tolerance 60", input: input).stdout.contains("A2")
    expect run_command("- --max-gap 200", input: input).stdout.contains("A2")
    joined = run_command("- --tolerance 60 --max-gap 200", input: input).stdout
    expect joined.contains("A1") and not joined.contains("A2")
    expect run_command("- --tolerance 0", input: input).exit_code == 2
  })
}

// Panels on a roof of this slope, at these places along it, as they'd be exported.
fn export_on_slope(pitch: F64, azimuth: F64, places: [(Int, Int)]) -> Text {
  roof = samples.flat_face("roof", -90_000, -90_000, 90_000, 90_000)
  panels = List.filled_by(places.size, at => {
    (x, y) = samples.from_above(places[at].0, places[at].1, pitch, azimuth)
    design.Panel { ..panel_at("P{at}", 0, 0), x, y, tilt: pitch, azimuth }
  })

  json.encode(design.Design {
    ..on_flat_roof(panels),
    faces: [design.Face { ..roof, pitch, azimuth }],
  })
}

fn array_count(input: Str, options: Str) -> Int {
  printed = run_command("- --format json {options}", input: input).stdout
  json.decode_strict<permit.Permit>(printed).arrays.size
}

test "a block whose gaps are just the widest allowed is one array on a pitched roof"
    with scenarios {
  input = export_on_slope(26.6, 203.7, List.filled_by(40, at => (at % 10 * 1150, at / 10 * 1850)))
  with_tool(() => { expect array_count(input, "") == 1 })
}

test "on any slope, what's just at an option's limit is allowed, and a millimeter more isn't" (
  seed: u32,
) with scenarios {
  var rng = random.new(seed)
  (pitch, azimuth) = (rng.float() * 80.0, rng.float() * 360.0)
  (offset, gap) = (rng.between(1, 400), rng.between(0, 700))
  options = "--tolerance {offset} --max-gap {gap}"

  // Where a neighbor is at the limit, and which way is past it. Panels are 1000 by 1700.
  neighbors = [
    ((1000 + gap, offset), (1, 0)),
    ((1000 + gap, offset), (0, 1)),
    ((offset, 1700 + gap), (1, 0)),
    ((offset, 1700 + gap), (0, 1)),
  ]

  with_tool(() => {
    for ((across, up), (right, higher)) in neighbors {
      for past in 0..2 {
        places = [(0, 0), (across + past * right, up + past * higher)]
        expect array_count(export_on_slope(pitch, azimuth, places), options) == 1 + past
      }
    }

    overlapping = [(0, 0), (1000 - offset, 0)]
    expect array_count(export_on_slope(pitch, azimuth, overlapping), options) == 1
  })
}

test "a panel that's there twice is refused, and nothing is printed" with scenarios {
  input = json.encode(on_flat_roof([panel_at("P1", 2000, 3000), panel_at("P2", 2000, 3000)]))
  with_tool(() => {
    expect run_command("-", input: input)
      == CommandResult { exit_code: 1, stderr: "permit-tables: panels P1 and P2 overlap\n" }
  })
}

test "an id can't add lines to the tables, or control the terminal" with scenarios {
  input = json.encode(on_flat_roof([panel_at("P\n1\u{1b}", 2000, 3000)]))
  with_tool(() => {
    output = run_command("-", input: input).stdout
    expect output.lines().size == run_command("one.json").stdout.lines().size
    expect not output.contains("\u{1b}")
  })
}

test "the same records are printed as JSON" with scenarios {
  expected = """
    \{"panels":1,"watts":400.00,"units":"inches",
    "faces":[\{"id":"roof","pitch":0,"azimuth":180,"arrays":1,"panels":1,"watts":400.00}],
    "arrays":[\{"id":"A1","face":"roof","model":"M400","orientation":"portrait",
    "tilt":0,"azimuth":180,"rows":1,"columns":1,"watts":400.00,
    "clearances":[\{"edge":"eave","distance":84},\{"edge":"ridge","distance":1029},
    \{"edge":"rake","distance":59}],"panel_ids":[["P1"]]}],
    "wiring_groups":[],"notes":[\{"kind":"unwired","text":"No wiring is given for panel P1."}]}
    """
  with_tool(() => {
    expect run_command("one.json --format json --units inches")
      == CommandResult { stdout: "{json.pretty(expected.replace("\n", ""))}\n" }
  })
}

test "the JSON leaves out the input of a wiring group that has none" with scenarios {
  chain = each("a1>a2", "a1>a2>X")
  input = json.encode(on_flat_roof(samples.wired(samples.pictured("##"), chain)))
  with_tool(() => {
    output = run_command("- --format json", input: input).stdout
    expect output.contains(`"id": "W1"`) and output.contains(`"input"`) == chain.ends_with("X")
  })
}

test "a design with no panels has empty tables" with scenarios {
  with_tool(() => {
    result = run_command("-", input: json.encode(on_flat_roof([])))
    expect result.exit_code == 0 and result.stdout.starts_with("TOTAL\n0 panels, 0 W\n")
    expect result.stdout.count("None.") == 5
  })
}

test "the tables and the JSON both show the records of any building" (seed: u32, units: Unit)
    with scenarios {
  var rng = random.new(seed)
  given = roofs.draw_building(edit rng)
  records = permit.of(layout.of(given), samples.limits, units)
  input = json.encode(given)
  with_tool(() => {
    printed.expect_shows(run_command("- --units {units.name}", input: input).stdout, records)
    as_json = run_command("- --units {units.name} --format json", input: input).stdout
    expect json.decode_strict<permit.Permit>(as_json) == records
  })
}

const house: [u8] = embed "../examples/house.json"
const house_tables: [u8] = embed "../examples/house.txt"

// The example has every part of the format but "face", so it's also the sample that gets damaged.
test "the example house" with scenarios {
  with_tool(() => {
    expect run_command("-", input: house) == CommandResult { stdout: house_tables.utf8_lossy() }
  })
}

test "a face with two corners swapped is refused" with scenarios {
  var face = houses.south()
  face.outline.swap(2, 3)
  with_tool(() => {
    expect run_on(houses.of([face], row(wide, 1, 5000, 1000))) == CommandResult {
      exit_code: 1,
      stderr: "permit-tables: the outline of face south crosses itself\n",
    }
  })
}

test "an obstruction with two corners swapped is refused" with scenarios {
  skylight =
    houses.obstruction("skylight", [(6000, 2000), (7000, 2000), (6000, 3000), (7000, 3000)])
  face = design.Face { ..houses.south(), obstructions: [skylight] }
  with_tool(() => {
    expect run_on(houses.of([face], row(wide, 1, 1500.5, 2000))) == CommandResult {
      exit_code: 1,
      stderr: "permit-tables: the outline of skylight, on face south, crosses itself\n",
    }
  })
}

test "panels that run under a dormer are named" with scenarios {
  given = houses.of([houses.south(), houses.dormer()], row(wide, 3, 1500.5, 2000))
  expect brief(given) == Brief {
    arrays: ["1x3 from P1 on south: eave 1448, ridge 2603, rake 933"],
    details: [
      "Seen from above, the face dormer overlaps panels P2 and P3 of south. Check which is on top.",
    ],
  }

  with_tool(() => {
    expect run_on(given, "--format json").stdout.contains(`"kind": "other_face"`)
  })
}

test "an uncut dormer's own panels overlap the face around it, and aren't over the dormer"
    with scenarios {
  outline = box(3000, 1000, 6000, 4000)
  south = design.Face { ..houses.south(), obstructions: [houses.obstruction("dormer", outline)] }
  on_dormer = design.Panel { ..panel_at("D1", 0, 2400), model: "M", tilt: 10.0 }
  panels = row(wide, 1, 1500.5, 2000) + [
    design.Panel { ..on_dormer, x: 3900.5, next: "D2" },
    design.Panel { ..on_dormer, id: "D2", x: 5054.5, input: "B" },
  ]

  expect brief(houses.of([south, houses.dormer()], panels)) == Brief {
    arrays: [
      "1x1 from P1 on south: eave 1448, ridge 2603, rake 933",
      "1x2 from D1 on dormer: eave 560, rake 333, wall 763",
    ],
    details: [
      "Seen from above, the face south overlaps panels D1 and D2 of dormer. Check which is on top.",
      "On south, dormer is 932 mm from the nearest array, A1.",
    ],
  }
}

test "a panel that only touches a cut-out dormer has no detail" with scenarios {
  south = sloping("south", [
    (0, 0, :eave),
    (3000, 0, :wall),
    (3000, 3000, :wall),
    (6000, 3000, :wall),
    (6000, 0, :eave),
    (10_000, 0, :rake),
    (10_000, 5000, :ridge),
    (0, 5000, :rake),
    (0, 0, :eave),
  ])

  var dormer = houses.dormer()
  for edit corner in dormer.outline { corner.y -= 1000 }
  given = houses.of([south, dormer], row(wide, 1, 2433, 2000))
  expect brief(given, options: "--units inches")
    == Brief { arrays: ["1x1 from P1 on south: eave 57, ridge 102, rake 73, wall 0"] }
}

test "a ridge chimney that's listed on the other side is under a panel" with scenarios {
  given =
    houses.of([houses.south(), houses.with_chimney(houses.north())], row(wide, 3, 1500.5, 4000))
  expect brief(given) == Brief {
    arrays: ["1x3 from P1 on south: eave 3757, ridge 293, rake 933"],
    details: ["On south, chimney is under panel P2."],
  }
}

test "a ridge chimney that's listed on the other side has a distance" with scenarios {
  given =
    houses.of([houses.south(), houses.with_chimney(houses.north())], row(wide, 3, 1500.5, 3000))
  expect brief(given, options: "--units inches") == Brief {
    arrays: ["1x3 from P1 on south: eave 102, ridge 57, rake 36"],
    details: ["On south, chimney is 29 in from the nearest array, A1."],
  }
}

test "a ridge chimney that's listed on both sides is told once" with scenarios {
  faces = [houses.south(), houses.north()].map(face => houses.with_chimney(face))
  given = houses.of(faces, row(wide, 3, 1500.5, 3000))
  expect brief(given) == Brief {
    arrays: ["1x3 from P1 on south: eave 2603, ridge 1448, rake 933"],
    details: ["On south, chimney is 755 mm from the nearest array, A1."],
  }
}

test "wrong rules exit with 2, say what's wrong, and print no permit" with scenarios {
  given = houses.of([houses.south()], row(wide, 1, 1500.5, 3000))
  (town, message) = each(
    (`{"units": "inches", "setbacks": {"ridge": 0}}`, `"setbacks.ridge": must be 1 to 10000`),
    (`{"units": "mm", "setbacks": {"chimney": 1}}`, `"setbacks.chimney": isn't allowed here`),
  )

  with_tool(() => {
    expect run_with_rules(given, town)
      == CommandResult { exit_code: 2, stderr: "permit-tables: the rules file: {message}\n" }
    expect run_on(given, "--rules x")
      == CommandResult { exit_code: 2, stderr: "permit-tables: \"x\": no such file or folder\n" }
    expect run_command("- --rules rules.json", input: "\{}").exit_code == 2
  })
}

test "a second --rules is refused, even for the same file, though other options may repeat"
    with scenarios {
  second = each("--rules town.json", "--rules=town.json", "--rules state.json")
  with_tool(() => {
    write_file("state.json", `{"units": "mm", "setbacks": {"eave": 5000}}`)
    write_file("town.json", `{"units": "mm"}`)
    refused = run_command("--rules state.json one.json {second}")
    expect refused.exit_code == 2 and refused.stdout == "" and refused.stderr.contains("--rules")
    expect run_command("one.json --units inches --format json --units mm --format text")
      == run_command("one.json")

    // After `--`, it's a design's name.
    write_file("--rules", json.encode(on_flat_roof([])))
    expect run_command("--rules town.json -- --rules").exit_code == 0
  })
}

test "on any command line, the rules that are given are checked, or else it's refused" (seed: u32)
    with scenarios {
  var rng = random.new(seed), words: List<Text> = ["one.json"], files = List<Text>()
  for _ in 0..rng.below(4) {
    files.push(if rng.chance(0.5) { "state.json" } else { "town.json" })
    words.push("--rules{if rng.chance(0.5) { " " } else { "=" }}{files[files.size - 1]}")
  }

  for _ in 0..rng.below(3) { words.extend(["--units inches", "--max-gap=10"]) }
  rng.shuffle(edit words)
  expected: u8 = if files.size > 1 { 2 } else if files.has("state.json") { 4 } else { 0 }
  with_tool(() => {
    write_file("state.json", `{"units": "mm", "setbacks": {"eave": 5000}}`)
    write_file("town.json", `{"units": "mm"}`)
    expect run_command(words.join(" ")).exit_code == expected
  })
}

test "the coverage is above the limit only if its rounded figure is, and drops a final .0"
    with scenarios {
  var given = on_flat_roof([panel_at("P1", 500, 850)])
  given.faces = [samples.flat_face("roof", 0, 0, 2000, 3401)]
  (above, clause) =
    each(("25.0", ""), ("24.9", ", which is above 24.9%"), ("0.0", ", which is above 0%"))
  town = `{"units": "mm", "crowded": {"above": LIMIT, "setbacks": {}}}`.replace("LIMIT", above)
  with_tool(() => {
    expect run_with_rules(given, town).stdout.ends_with(
      "\n\nFIRE ACCESS (mm, rounded down)\nPanels cover 25% of the roof{clause}.\nNone.\n"
    )
    expect run_with_rules(given, town, "--format json").stdout
      .contains("\"covered_percent\": 25,\n    \"crowded\": {clause != ""}")
  })
}

test "every percentage is printed as it would be written" {
  for tenths in 0..=1000 {
    percent = coverage.Tenths.units(tenths)
    written = percent.text().without_trailing_zeros()
    expect "{F64(percent)}" == written and json.encode(F64(percent)) == written
  }
}

test "both lobes of an outline that crosses itself at a corner are roof" with scenarios {
  south = sloping("south", [
    (0, 0, :eave),
    (8000, 0, :hip),
    (4000, 4000, :valley),
    (2000, 6000, :wall),
    (6000, 6000, :valley),
    (4000, 4000, :hip),
  ])

  given = houses.of([south], row(wide, 1, 4000.5, 1500))
  expect brief(given, `{"units": "mm", "setbacks": {"ridge": 450}}`) == Brief {
    arrays: ["1x1 from P1 on south: eave 871, hip 897, valley 2025, wall 4335"],
    fire_access: """
      FIRE ACCESS (mm, rounded down)
      Panels cover 8.5% of the roof.
      None.
      """,
  }
}

test "a failed check prints everything and exits with 4, and its ids can't add lines"
    with scenarios {
  var given = on_flat_roof([panel_at("P\n1", 2000, 3000)])
  given.faces[0].id = "roof\u{1b}"
  with_tool(() => {
    failed = run_with_rules(given, `{"units": "mm", "setbacks": {"eave": 2151}}`)
    added = failed.stdout.strip_prefix(run_on(given).stdout) else panic("the rest is the same")
    expect failed.exit_code == 4 and failed.stderr == ""
    expect added.lines().size == 6 and not added.contains("\u{1b}")
    expect run_with_rules(given, `{"units": "mm", "setbacks": {"eave": 2150}}`).exit_code == 0
  })
}

test "the obstruction check takes in a face's own vent, and a chimney from the other side"
    with scenarios {
  var given = houses.of(houses.cottage(), row(wide, 3, 1500.5, 2700))
  given.faces[0].obstructions = [houses.obstruction("vent", box(500, 2500, 700, 2700))]
  given.faces[1].obstructions = [houses.obstruction("chimney", box(3500, 3300, 4100, 4600))]
  town = `{"units": "inches", "setbacks": {"ridge": 18, "obstruction": 12}}`
  expect brief(given, town, "--units inches") == Brief {
    exit_code: 4,
    arrays: ["1x3 from P1 on south: eave 88, ridge 25, rake 36"],
    details: [
      "On south, chimney is under panel P3.",
      "On south, vent is 9 in from the nearest array, A1.",
    ],
    fire_access: """
      FIRE ACCESS (in, rounded down)
      Panels cover 10.6% of the roof.
      Face   Check        Result  Needs  Has
      south  ridge        pass       18   25
      south  obstruction  fail       12    0
      - The obstruction check of south fails at panels P1, P2 and P3.
      """,
  }
}

test "a pathway runs along a rake and a hip, or a hip alone, and a porch with no side is unchecked"
    with scenarios {
  south = sloping("south", [
    (0, 0, :eave),
    (6000, 0, :rake),
    (6000, 1000, :hip),
    (4500, 4000, :ridge),
    (0, 4000, :rake),
  ])

  var porch = houses.behind_parapets("porch", 0, -4000, 4000, 0)
  porch.outline[2].edge = :wall

  corners = houses.outline([(12_000, 0, :eave), (12_000, 8000, :hip), (8000, 4000, :hip)])
  east = design.Face { id: "east", pitch: 30.0, azimuth: 90.0, outline: corners }
  lone = row(wide, 1, 0, 0)[0]
  panels = row(wide, 3, 1300.5, 2700) + [
    design.Panel { ..lone, id: "E1", x: 10_900, y: 3400.5, azimuth: 90.0, input: "B" },
    design.Panel { ..lone, id: "F1", x: 2000.5, y: -2000.5, tilt: 0.0, input: "C" },
  ]

  given = houses.of([south, east, porch], panels)
  town = `{"units": "mm", "setbacks": {"eave": 300, "parapet": 1200}, "pathway": 900}`
  expect brief(given, town) == Brief {
    exit_code: 4,
    arrays: [
      "1x3 from P1 on south: eave 2256, ridge 640, hip 552, rake 733",
      "1x1 from E1 on east: eave 409, hip 746",
      "1x1 from F1 on porch: wall 1139, parapet 1138",
    ],
    fire_access: """
      FIRE ACCESS (mm, rounded down)
      Panels cover 16.3% of the roof.
      Face   Check    Result     Needs   Has
      south  eave     pass         300  2256
      south  pathway  fail         900   733
      east   eave     pass         300   409
      east   pathway  pass         900  1653
      porch  parapet  fail        1200  1138
      porch  pathway  unchecked    900     -
      - The pathway check of south fails at panels P1 and P3.
      - The parapet check of porch fails at panel F1.
      """,
  }

  with_tool(() => {
    // An unchecked pathway has no distance, and is neither a failure nor a pass.
    alone = run_with_rules(
      houses.of([porch], panels[4..]),
      `{"units": "mm", "pathway": 9}`,
      "--format json",
    )
    expect alone.exit_code == 5
    expect alone.stdout.words()
      .list()
      .join("")
      .contains(`"check":"pathway","result":"unchecked","needs":9,"panel_ids":[]}`)
  })
}

const town_rules = """
  \{"units": "inches", "setbacks": \{"ridge": 18},
   "crowded": \{"above": 33, "setbacks": \{"ridge": 36}}, "pathway": 36}
  """

// Two rows of four, in one string.
fn eight_panels() -> List<design.Panel> {
  var panels = row(wide, 8, 1500.5, 2700)
  for at in 4..8 {
    panels[at] = design.Panel { ..panels[at], x: panels[at - 4].x, y: 1190 }
  }

  panels
}

test "a roof that isn't crowded passes by the usual setback" with scenarios {
  given = houses.of(houses.cottage(), eight_panels())
  expect brief(given, town_rules, "--units inches") == Brief {
    arrays: ["2x4 from P1 on south: eave 20, ridge 25, rake 18"],
    fire_access: """
      FIRE ACCESS (in, rounded down)
      Panels cover 28.2% of the roof.
      Face   Check    Result  Needs  Has
      south  ridge    pass       18   25
      south  pathway  pass       36   36
      """,
  }
}

test "the same panels crowd a smaller roof, whose dormer counts once, and fail" with scenarios {
  corners = houses.outline([
    (2000, 4500, :wall),
    (4000, 4500, :rake),
    (4000, 6700, :eave),
    (2000, 6700, :rake),
  ])
  dormer = design.Face { id: "dormer", pitch: 10.0, azimuth: 0.0, outline: corners }
  given = houses.of(houses.cottage(north_eave: 6500) + [dormer], eight_panels())
  expect brief(given, town_rules) == Brief {
    exit_code: 4,
    arrays: ["2x4 from P1 on south: eave 513, ridge 640, rake 470"],
    fire_access: """
      FIRE ACCESS (in, rounded down)
      Panels cover 34.4% of the roof, which is above 33%.
      Face   Check    Result  Needs  Has
      south  ridge    fail       36   25
      south  pathway  pass       36   36
      - The ridge check of south fails at panels P1, P2, P3 and P4.
      """,
  }
}

test "a dormer that's cut out and listed is an obstruction only to the face around it"
    with scenarios {
  var south = sloping("south", [
    (0, 0, :eave),
    (4500, 0, :wall),
    (4500, 1000, :wall),
    (3000, 1000, :wall),
    (3000, 4000, :wall),
    (6000, 4000, :wall),
    (6000, 1000, :wall),
    (4500, 1000, :wall),
    (4500, 0, :eave),
    (10_000, 0, :rake),
    (10_000, 5000, :ridge),
    (0, 5000, :rake),
  ])

  south.obstructions = [houses.obstruction("dormer", box(3000, 1000, 6000, 4000))]
  on_south = row(wide, 1, 1500.5, 2000)[0]
  on_dormer = design.Panel { ..on_south, id: "D1", x: 4400.5, y: 2500, tilt: 10.0, input: "B" }
  given = houses.of([south, houses.dormer()], [on_south, on_dormer])
  town = `{"units": "mm", "setbacks": {"obstruction": 300}, "pathway": 900}`
  expect brief(given, town) == Brief {
    arrays: [
      "1x1 from P1 on south: eave 1448, ridge 2603, rake 933, wall 932",
      "1x1 from D1 on dormer: eave 662, rake 833, wall 662",
    ],
    details: ["On south, dormer is 932 mm from the nearest array, A1."],
    fire_access: """
      FIRE ACCESS (mm, rounded down)
      Panels cover 7.3% of the roof.
      Face    Check        Result  Needs   Has
      south   obstruction  pass      300   932
      south   pathway      pass      900  7932
      dormer  pathway      pass      900  1032
      """,
  }
}

test "the JSON gains the fire access checks" with scenarios {
  given = houses.of(houses.cottage()[..1], row(wide, 1, 1500.5, 3000))
  expected = """
    \{"panels":1,"watts":400.00,"units":"mm",
    "faces":[\{"id":"south","pitch":30,"azimuth":180,"arrays":1,"panels":1,"watts":400.00}],
    "arrays":[\{"id":"A1","face":"south","model":"M","orientation":"portrait",
    "tilt":30,"azimuth":180,"rows":1,"columns":1,"watts":400.00,
    "clearances":[\{"edge":"eave","distance":2603},\{"edge":"ridge","distance":293},
    \{"edge":"rake","distance":933}],"panel_ids":[["P1"]]}],
    "wiring_groups":[\{"id":"W1","input":"A","strings":1,"panels_per_string":1,
    "each_string":[\{"model":"M","count":1}],"watts":400.00,"arrays":["A1"],"panel_ids":[["P1"]]}],
    "notes":[],"fire_access":\{"units":"inches","covered_percent":7.1,"crowded":false,"checks":[
    \{"face":"south","check":"ridge","result":"fail","needs":18,"has":11,"panel_ids":["P1"]},
    \{"face":"south","check":"pathway","result":"pass","needs":36,"has":154,"panel_ids":[]}]}}
    """
  with_tool(() => {
    expect run_with_rules(given, town_rules, "--format json")
      == CommandResult { exit_code: 4, stdout: "{json.pretty(expected.replace("\n", ""))}\n" }
  })
}

test "a pathway is blocked beside the upper piece of a rake" with scenarios {
  face = sloping(
    "leanto",
    [(0, 0, :eave), (6000, 0, :rake), (6000, 1000, :rake), (6000, 5000, :wall), (0, 5030, :rake)],
    pitch: 20.0,
  )
  given = houses.of([face], strung(narrow, [(800.5, 3500), (5099.5, 3500)], tilt: 20.0))
  expect brief(given, `{"units": "mm", "pathway": 900}`) == Brief {
    exit_code: 4,
    arrays: [
      "1x1 from P1 on leanto: eave 2874, rake 300, wall 771",
      "1x1 from P2 on leanto: eave 2874, rake 400, wall 748",
    ],
    fire_access: """
      FIRE ACCESS (mm, rounded down)
      Panels cover 10.7% of the roof.
      Face    Check    Result  Needs  Has
      leanto  pathway  fail      900  400
      - The pathway check of leanto fails at panels P1 and P2.
      """,
  }
}

test "a short rake between two eaves is no pathway" with scenarios {
  face = sloping("end", [
    (0, 0, :eave),
    (4000, 0, :rake),
    (4000, -1500, :eave),
    (7000, -1500, :rake),
    (7000, 0, :eave),
    (10_000, 0, :hip),
    (5000, 5000, :hip),
  ])
  given = houses.of([face], row(narrow, 2, 4490, 2600))
  expect brief(given, `{"units": "mm", "pathway": 900}`) == Brief {
    exit_code: 4,
    arrays: ["1x2 from P1 on end: eave 2152, hip 494, rake 2152"],
    fire_access: """
      FIRE ACCESS (mm, rounded down)
      Panels cover 10% of the roof.
      Face  Check    Result  Needs  Has
      end   pathway  fail      900  494
      - The pathway check of end fails at panels P1 and P2.
      """,
  }
}

test "a round flue's distance is from its rim to a panel's corner" with scenarios {
  var flat = houses.behind_parapets("flat", 0, 0, 8000, 6000)
  flat.obstructions = [houses.pipe("flue", 3100, 3650, 600)]
  given = houses.of([flat], row(narrow, 1, 2000, 2000, tilt: 0.0))
  expect brief(given, options: "--units inches") == Brief {
    arrays: ["1x1 from P1 on flat: parapet 45"],
    details: ["On flat, flue is 27 in from the nearest array, A1."],
  }
}

const obstruction_rules = `{"units": "inches", "setbacks": {"obstruction": 12}}`

test "a round vent and a chimney are told in the design's order, and share a check" with scenarios {
  chimney = houses.obstruction("chimney", box(300, 1700, 900, 2300))
  south = pitched("south", 0, 8000, [houses.pipe("vent", 4200, 1800, 150), chimney])
  given = houses.of([south], row(narrow, 2, 2000, 2000))
  expect brief(given, obstruction_rules, "--units inches") == Brief {
    arrays: ["1x2 from P1 on south: eave 57, ridge 57, rake 59"],
    details: [
      "On south, vent is 23 in from the nearest array, A1.",
      "On south, chimney is 23 in from the nearest array, A1.",
    ],
    fire_access: """
      FIRE ACCESS (in, rounded down)
      Panels cover 9.3% of the roof.
      Face   Check        Result  Needs  Has
      south  obstruction  pass       12   23
      """,
  }
}

test "a round vent between two panels is under both" with scenarios {
  south = pitched("south", 0, 8000, [houses.pipe("vent", 2510, 2000, 110.5)])
  given = houses.of([south], row(narrow, 3, 2000, 2000))
  expect brief(given, obstruction_rules) == Brief {
    exit_code: 4,
    arrays: ["1x3 from P1 on south: eave 1459, ridge 1459, rake 1500"],
    details: ["On south, vent is under panels P1 and P2."],
    fire_access: """
      FIRE ACCESS (in, rounded down)
      Panels cover 13.9% of the roof.
      Face   Check        Result  Needs  Has
      south  obstruction  fail       12    0
      - The obstruction check of south fails at panels P1 and P2.
      """,
  }
}

test "a round flue counts on the face that its rim reaches onto" with scenarios {
  main_roof = pitched("house", 0, 5000, [houses.pipe("flue", 4900, 2000, 500)])
  panels = strung(narrow, [(3500, 2000), (5890, 2000)])
  given = houses.of([main_roof, pitched("garage", 5000, 9000)], panels)
  expect brief(given, obstruction_rules, "--units inches") == Brief {
    exit_code: 4,
    arrays: [
      "1x1 from P1 on house: eave 57, ridge 57, rake 39",
      "1x1 from P2 on garage: eave 57, ridge 57, rake 15",
    ],
    details: [
      "On house, flue is 25 in from the nearest array, A1.",
      "On garage, flue is 9 in from the nearest array, A2.",
      "W1's string from panel P1 runs across house and garage.",
    ],
    fire_access: """
      FIRE ACCESS (in, rounded down)
      Panels cover 8.2% of the roof.
      Face    Check        Result  Needs  Has
      house   obstruction  pass       12   25
      garage  obstruction  fail       12    9
      - The obstruction check of garage fails at panel P2.
      """,
  }
}

test "a wrong diameter is refused, and so is an obstruction with both forms" with scenarios {
  south = pitched("south", 0, 8000, [houses.pipe("vent", 4200, 1800, 150)])
  export = json.encode(houses.of([south], row(narrow, 1, 2000, 2000)))
  (diameter, message) = each(
    ("9.999", `"faces[0].obstructions[0].diameter": must be 10 to 10000`),
    (
      `150,"outline":[{"x":4100,"y":1700},{"x":4300,"y":1700},{"x":4200,"y":1900}]`,
      `"faces[0].obstructions[0]": needs either an outline, or x, y and diameter`,
    ),
  )

  with_tool(() => {
    expect run_command("-", input: export.replace("150.000", diameter))
      == CommandResult { exit_code: 1, stderr: "permit-tables: {message}\n" }
  })
}

// Runs with a pathway of 900 mm. It keeps just what the rules add, after the line about coverage.
fn run_with_pathway(given: design.Design) -> CommandResult {
  checked = run_with_rules(given, `{"units": "mm", "pathway": 900}`)
  added = checked.stdout.strip_prefix(run_on(given).stdout) else panic("the rest is the same")
  CommandResult { ..checked, stdout: added.lines()[3..].join("\n") }
}

// It's across the west rake's pathway.
fn west_chimney() -> design.Obstruction { houses.obstruction("chimney", box(0, 1500, 1050, 2500)) }

test "a pathway with a chimney across its one clear side is unchecked, and exits with 5"
    with scenarios {
  given = houses.of([pitched("S", 0, 8340, [west_chimney()])], row(narrow, 7, 1600, 2000))
  expected = """
    Face  Check    Result     Needs  Has
    S     pathway  unchecked    900    -
    - The pathway of S may be blocked by chimney. Check it by hand.
    """
  with_tool(() => {
    expect run_with_pathway(given) == CommandResult { exit_code: 5, stdout: expected }
  })
}

test "a pathway passes by a narrower side that nothing may block" with scenarios {
  vent = houses.pipe("vent", 4110, 500, 101)
  given = houses.of([pitched("S", 0, 5070, [west_chimney(), vent])], row(narrow, 3, 1600, 2000))
  expected = """
    Face  Check    Result  Needs  Has
    S     pathway  pass      900  930
    """
  with_tool(() => {
    expect run_with_pathway(given) == CommandResult { stdout: expected }
  })
}

test "the JSON names just the obstructions that may block a clear side" with scenarios {
  pipes = [houses.pipe("vent", 4130, 500, 101), houses.pipe("flue", 2500, 500, 101)]
  given = houses.of([pitched("S", 0, 5070, pipes + [west_chimney()])], row(narrow, 3, 1600, 2000))
  with_tool(() => {
    checked = run_with_rules(given, `{"units": "mm", "pathway": 900}`, "--format json")
    expect checked.exit_code == 5
    expect checked.stdout.words()
      .list()
      .join("")
      .ends_with(
        `"result":"unchecked","needs":900,"panel_ids":[],"obstruction_ids":["vent","chimney"]}]}}`
      )
  })
}

test "a pathway with no side exits with 5 too" with scenarios {
  face = sloping("S", [
    (0, 0, :eave),
    (8340, 0, :rake),
    (8340, 3700, :wall),
    (8340, 4000, :wall),
    (0, 4000, :wall),
    (0, 3700, :rake),
  ])
  given = houses.of([face], row(narrow, 8, 600, 2000))
  expected = """
    Face  Check    Result     Needs  Has
    S     pathway  unchecked    900    -
    """
  with_tool(() => {
    expect run_with_pathway(given) == CommandResult { exit_code: 5, stdout: expected }
  })
}

test "a blocked pathway's line is among the failures, in the checks' order, and a failure exits with 4"
    with scenarios {
  // The flue is the garage's, so it's told last, and the duct is near both sides.
  duct = houses.obstruction("duct", box(100, 300, 4900, 400))
  garage = pitched("garage", 5000, 9000, [houses.pipe("flue", 5000, 3500, 200)])
  south = pitched("S", 0, 5000, [houses.pipe("vent", 4500, 1000, 100), duct])
  panels = strung(narrow, [(-2000, 1000), (2500, 2000)])
  given = houses.of([pitched("shed", -4000, 0), garage, south], panels)
  expected = """
    - The eave check of shed fails at panel P1.
    - The eave check of S fails at panel P2.
    - The pathway of S may be blocked by vent, duct and flue. Check it by hand.

    """
  with_tool(() => {
    checked = run_with_rules(given, `{"units": "mm", "setbacks": {"eave": 1500}, "pathway": 900}`)
    expect checked.exit_code == 4 and checked.stdout.ends_with(expected)
  })
}

// The wing's ridge is 3 m short of the main one.
fn winged() -> design.Face {
  sloping("S", [
    (0, 0, :eave),
    (11_000, 0, :rake),
    (11_000, 1000, :ridge),
    (8340, 1000, :rake),
    (8340, 4000, :ridge),
    (0, 4000, :rake),
  ])
}

test "a blocked pathway doesn't pass by the rake of a small wing" with scenarios {
  expected = """
    Face  Check    Result  Needs  Has
    S     pathway  fail      900  100
    - The pathway check of S fails at panels P1 and P8.
    """
  with_tool(() => {
    expect run_with_pathway(houses.of([winged()], row(narrow, 8, 600, 2500)))
      == CommandResult { exit_code: 4, stdout: expected }
  })
}

test "a side goes on past a wing's ridge to the main one" with scenarios {
  expected = """
    Face  Check    Result  Needs   Has
    S     pathway  pass      900  1120
    """
  with_tool(() => {
    expect run_with_pathway(houses.of([winged()], row(narrow, 7, 600, 2500)))
      == CommandResult { stdout: expected }
  })
}

fn on_level_roof(panels: [design.Panel]) -> design.Design {
  houses.of(
    [houses.behind_parapets("r", -3000, -3000, 30_000, 12_000)],
    houses.each_to_input(panels),
  )
}

test "two full blocks that nearly touch, 2 degrees apart, are two arrays" with scenarios {
  west = block("a", 6, 12, level(180.0), 0, 8600, model: narrow)
  east = block("b", 6, 12, level(182.0), 0, 8600, model: narrow)
  panels = west + houses.moved(east, 12_320, 0)
  expect brief(on_level_roof(panels))
    == Brief { arrays: ["6x12 from a0 on r: parapet 2150", "6x12 from b0 on r: parapet 1741"] }
}

test "so are two stacked rows, 1.5 degrees apart" with scenarios {
  lower = block("a", 1, 4, level(180.0), 0, 0, model: narrow)
  upper = block("b", 1, 4, level(178.5), 0, 0, model: narrow)
  panels = lower + houses.moved(upper, 0, 1850)
  with_tool(() => {
    expect array_count(json.encode(on_level_roof(panels)), "") == 2
  })
}
