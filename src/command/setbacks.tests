// The coverage, the setbacks that depend on it, and how their checks are printed.
import json
import server/scenarios { CommandResult }
import ../coverage
import ../design
import ../houses { row, sloping, wide }
import ../main { with_tool }
import ../samples { on_flat_roof, panel_at }
import ./runs { Brief, brief, run_on, run_with_rules }

test "the coverage is above the limit only if its rounded figure is, and drops a final .0"
    with scenarios {
  var given = on_flat_roof([panel_at("P1", 500, 850)])
  given.faces = [samples.flat_face("roof", 0, 0, 2000, 3401)]
  (above, clause) =
    each(("25.0", ""), ("24.9", ", which is above 24.9%"), ("0.0", ", which is above 0%"))
  town = `{"units": "mm", "crowded": {"above": LIMIT, "setbacks": {}}}`.replace("LIMIT", above)
  with_tool(() => {
    expect run_with_rules(given, town).stdout.ends_with(
      "\n\nFIRE ACCESS (mm, rounded down)\nPanels cover 25% of the roof{clause}.\nNone.\n"
    )
    expect run_with_rules(given, town, "--format json").stdout
      .contains("\"covered_percent\": 25,\n    \"crowded\": {clause != ""}")
  })
}

test "every percentage is printed as it would be written" {
  for tenths in 0..=1000 {
    percent = coverage.Tenths.units(tenths)
    written = percent.text().without_trailing_zeros()
    expect "{F64(percent)}" == written and json.encode(F64(percent)) == written
  }
}

test "both lobes of an outline that crosses itself at a corner are roof" with scenarios {
  south = sloping("south", [
    (0, 0, :eave),
    (8000, 0, :hip),
    (4000, 4000, :valley),
    (2000, 6000, :wall),
    (6000, 6000, :valley),
    (4000, 4000, :hip),
  ])

  given = houses.of([south], row(wide, 1, 4000.5, 1500))
  expect brief(given, `{"units": "mm", "setbacks": {"ridge": 450}}`) == Brief {
    arrays: ["1x1 from P1 on south: eave 871, hip 897, valley 2025, wall 4335"],
    fire_access: """
      FIRE ACCESS (mm, rounded down)
      Panels cover 8.5% of the roof.
      None.
      """,
  }
}

const town_rules = """
  \{"units": "inches", "setbacks": \{"ridge": 18},
   "crowded": \{"above": 33, "setbacks": \{"ridge": 36}}, "pathway": 36}
  """

// Two rows of four, in one string.
fn eight_panels() -> List<design.Panel> {
  var panels = row(wide, 8, 1500.5, 2700)
  for at in 4..8 {
    panels[at] = design.Panel { ..panels[at], x: panels[at - 4].x, y: 1190 }
  }

  panels
}

test "a roof that isn't crowded passes by the usual setback" with scenarios {
  given = houses.of(houses.cottage(), eight_panels())
  expect brief(given, town_rules, "--units inches") == Brief {
    arrays: ["2x4 from P1 on south: eave 20, ridge 25, rake 18"],
    fire_access: """
      FIRE ACCESS (in, rounded down)
      Panels cover 28.2% of the roof.
      Face   Check    Result  Needs  Has
      south  ridge    pass       18   25
      south  pathway  pass       36   36
      """,
  }
}

test "the same panels crowd a smaller roof, whose dormer counts once, and fail" with scenarios {
  corners = houses.outline([
    (2000, 4500, :wall),
    (4000, 4500, :rake),
    (4000, 6700, :eave),
    (2000, 6700, :rake),
  ])
  dormer = design.Face { id: "dormer", pitch: 10.0, azimuth: 0.0, outline: corners }
  given = houses.of(houses.cottage(north_eave: 6500) + [dormer], eight_panels())
  expect brief(given, town_rules) == Brief {
    exit_code: 4,
    arrays: ["2x4 from P1 on south: eave 513, ridge 640, rake 470"],
    fire_access: """
      FIRE ACCESS (in, rounded down)
      Panels cover 34.4% of the roof, which is above 33%.
      Face   Check    Result  Needs  Has
      south  ridge    fail       36   25
      south  pathway  pass       36   36
      - The ridge check of south fails at panels P1, P2, P3 and P4.
      """,
  }
}

test "the JSON gains the fire access checks" with scenarios {
  given = houses.of(houses.cottage()[..1], row(wide, 1, 1500.5, 3000))
  expected = """
    \{"panels":1,"watts":400.00,"units":"mm",
    "faces":[\{"id":"south","pitch":30,"azimuth":180,"arrays":1,"panels":1,"watts":400.00}],
    "arrays":[\{"id":"A1","face":"south","model":"M","orientation":"portrait",
    "tilt":30,"azimuth":180,"rows":1,"columns":1,"watts":400.00,
    "clearances":[\{"edge":"eave","distance":2603},\{"edge":"ridge","distance":293},
    \{"edge":"rake","distance":933}],"panel_ids":[["P1"]]}],
    "wiring_groups":[\{"id":"W1","input":"A","strings":1,"panels_per_string":1,
    "each_string":[\{"model":"M","count":1}],"watts":400.00,"arrays":["A1"],"panel_ids":[["P1"]]}],
    "notes":[],"fire_access":\{"units":"inches","covered_percent":7.1,"crowded":false,"checks":[
    \{"face":"south","check":"ridge","result":"fail","needs":18,"has":11,"panel_ids":["P1"]},
    \{"face":"south","check":"pathway","result":"pass","needs":36,"has":154,"panel_ids":[]}]}}
    """
  with_tool(() => {
    expect run_with_rules(given, town_rules, "--format json")
      == CommandResult { exit_code: 4, stdout: "{json.pretty(expected.replace("\n", ""))}\n" }
  })
}

test "a failed check prints everything and exits with 4, and its ids can't add lines"
    with scenarios {
  var given = on_flat_roof([panel_at("P\n1", 2000, 3000)])
  given.faces[0].id = "roof\u{1b}"
  with_tool(() => {
    failed = run_with_rules(given, `{"units": "mm", "setbacks": {"eave": 2151}}`)
    added = failed.stdout.strip_prefix(run_on(given).stdout) else panic("the rest is the same")
    expect failed.exit_code == 4 and failed.stderr == ""
    expect added.lines().size == 6 and not added.contains("\u{1b}")
    expect run_with_rules(given, `{"units": "mm", "setbacks": {"eave": 2150}}`).exit_code == 0
  })
}
