// The pathway check: which sides a face has, and what may block them.
import server/scenarios { CommandResult }
import ../design
import ../houses { bungalow, each_to_input, narrow, pitched, row, sloping, strung, wide }
import ../main { with_tool }
import ../samples { box }
import ./runs { Brief, brief, run_on, run_with_rules }

const pathway_rules = `{"units": "mm", "pathway": 900}`

// Runs with a pathway of 900 mm. It keeps just what the rules add, after the line about coverage.
fn run_with_pathway(given: design.Design) -> CommandResult {
  checked = run_with_rules(given, pathway_rules)
  added = checked.stdout.strip_prefix(run_on(given).stdout) else panic("the rest is the same")
  CommandResult { ..checked, stdout: added.lines()[3..].join("\n") }
}

test "a pathway runs along a rake and a hip, or a hip alone, and a porch with no side is unchecked"
    with scenarios {
  south = sloping("south", [
    (0, 0, :eave),
    (6000, 0, :rake),
    (6000, 1000, :hip),
    (4500, 4000, :ridge),
    (0, 4000, :rake),
  ])

  var porch = houses.behind_parapets("porch", 0, -4000, 4000, 0)
  porch.outline[2].edge = :wall

  corners = houses.outline([(12_000, 0, :eave), (12_000, 8000, :hip), (8000, 4000, :hip)])
  east = design.Face { id: "east", pitch: 30.0, azimuth: 90.0, outline: corners }
  lone = row(wide, 1, 0, 0)[0]
  panels = row(wide, 3, 1300.5, 2700) + [
    design.Panel { ..lone, id: "E1", x: 10_900, y: 3400.5, azimuth: 90.0, input: "B" },
    design.Panel { ..lone, id: "F1", x: 2000.5, y: -2000.5, tilt: 0.0, input: "C" },
  ]

  given = houses.of([south, east, porch], panels)
  town = `{"units": "mm", "setbacks": {"eave": 300, "parapet": 1200}, "pathway": 900}`
  expect brief(given, town) == Brief {
    exit_code: 4,
    arrays: [
      "1x3 from P1 on south: eave 2256, ridge 640, hip 552, rake 733",
      "1x1 from E1 on east: eave 409, hip 746",
      "1x1 from F1 on porch: wall 1139, parapet 1138",
    ],
    fire_access: """
      FIRE ACCESS (mm, rounded down)
      Panels cover 16.3% of the roof.
      Face   Check    Result     Needs   Has
      south  eave     pass         300  2256
      south  pathway  fail         900   733
      east   eave     pass         300   409
      east   pathway  pass         900  1653
      porch  parapet  fail        1200  1138
      porch  pathway  unchecked    900     -
      - The pathway check of south fails at panels P1 and P3.
      - The parapet check of porch fails at panel F1.
      """,
  }

  with_tool(() => {
    // An unchecked pathway has no distance, and is neither a failure nor a pass.
    alone = run_with_rules(
      houses.of([porch], panels[4..]),
      `{"units": "mm", "pathway": 9}`,
      "--format json",
    )
    expect alone.exit_code == 5
    expect alone.stdout.words()
      .list()
      .join("")
      .contains(`"check":"pathway","result":"unchecked","needs":9,"panel_ids":[]}`)
  })
}

test "a pathway is blocked beside the upper piece of a rake" with scenarios {
  face = sloping(
    "leanto",
    [(0, 0, :eave), (6000, 0, :rake), (6000, 1000, :rake), (6000, 5000, :wall), (0, 5030, :rake)],
    pitch: 20.0,
  )
  given = houses.of([face], strung(narrow, [(800.5, 3500), (5099.5, 3500)], tilt: 20.0))
  expect brief(given, pathway_rules) == Brief {
    exit_code: 4,
    arrays: [
      "1x1 from P1 on leanto: eave 2874, rake 300, wall 771",
      "1x1 from P2 on leanto: eave 2874, rake 400, wall 748",
    ],
    fire_access: """
      FIRE ACCESS (mm, rounded down)
      Panels cover 10.7% of the roof.
      Face    Check    Result  Needs  Has
      leanto  pathway  fail      900  400
      - The pathway check of leanto fails at panels P1 and P2.
      """,
  }
}

test "a short rake between two eaves is no pathway" with scenarios {
  face = sloping("end", [
    (0, 0, :eave),
    (4000, 0, :rake),
    (4000, -1500, :eave),
    (7000, -1500, :rake),
    (7000, 0, :eave),
    (10_000, 0, :hip),
    (5000, 5000, :hip),
  ])
  given = houses.of([face], row(narrow, 2, 4490, 2600))
  expect brief(given, pathway_rules) == Brief {
    exit_code: 4,
    arrays: ["1x2 from P1 on end: eave 2152, hip 494, rake 2152"],
    fire_access: """
      FIRE ACCESS (mm, rounded down)
      Panels cover 10% of the roof.
      Face  Check    Result  Needs  Has
      end   pathway  fail      900  494
      - The pathway check of end fails at panels P1 and P2.
      """,
  }
}

test "a pathway with no side exits with 5 too" with scenarios {
  face = sloping("S", [
    (0, 0, :eave),
    (8340, 0, :rake),
    (8340, 3700, :wall),
    (8340, 4000, :wall),
    (0, 4000, :wall),
    (0, 3700, :rake),
  ])
  given = houses.of([face], row(narrow, 8, 600, 2000))
  expected = """
    Face  Check    Result     Needs  Has
    S     pathway  unchecked    900    -
    """
  with_tool(() => {
    expect run_with_pathway(given) == CommandResult { exit_code: 5, stdout: expected }
  })
}

// The wing's ridge is 3 m short of the main one.
fn winged() -> design.Face {
  sloping("S", [
    (0, 0, :eave),
    (11_000, 0, :rake),
    (11_000, 1000, :ridge),
    (8340, 1000, :rake),
    (8340, 4000, :ridge),
    (0, 4000, :rake),
  ])
}

test "a blocked pathway doesn't pass by the rake of a small wing" with scenarios {
  expected = """
    Face  Check    Result  Needs  Has
    S     pathway  fail      900  100
    - The pathway check of S fails at panels P1 and P8.
    """
  with_tool(() => {
    expect run_with_pathway(houses.of([winged()], row(narrow, 8, 600, 2500)))
      == CommandResult { exit_code: 4, stdout: expected }
  })
}

test "a side goes on past a wing's ridge to the main one" with scenarios {
  expected = """
    Face  Check    Result  Needs   Has
    S     pathway  pass      900  1120
    """
  with_tool(() => {
    expect run_with_pathway(houses.of([winged()], row(narrow, 7, 600, 2500)))
      == CommandResult { stdout: expected }
  })
}

test "where every ridge is low, a side can't run along one" with scenarios {
  var shed = winged()
  shed.outline[4].edge = :wall
  given = houses.of([shed], each_to_input(row(narrow, 7, 600.5, 2500)))
  expect brief(given, pathway_rules) == Brief {
    exit_code: 4,
    arrays: ["1x7 from P1 on S: eave 2036, ridge 1425, rake 100, wall 882"],
    fire_access: """
      FIRE ACCESS (mm, rounded down)
      Panels cover 28.7% of the roof.
      Face  Check    Result  Needs  Has
      S     pathway  fail      900  100
      - The pathway check of S fails at panel P1.
      """,
  }
}

// It's across the west rake's pathway.
fn west_chimney() -> design.Obstruction { houses.obstruction("chimney", box(0, 1500, 1050, 2500)) }

test "a pathway with a chimney across its one clear side is unchecked, and exits with 5"
    with scenarios {
  given = houses.of([pitched("S", 0, 8340, [west_chimney()])], row(narrow, 7, 1600, 2000))
  expected = """
    Face  Check    Result     Needs  Has
    S     pathway  unchecked    900    -
    - The pathway of S may be blocked by chimney. Check it by hand.
    """
  with_tool(() => {
    expect run_with_pathway(given) == CommandResult { exit_code: 5, stdout: expected }
  })
}

test "a tower that's all around a panel and a side fails its setback, and may block the pathway"
    with scenarios {
  tower = houses.obstruction("tower", box(-2000, -2000, 3500, 9000))
  panels = each_to_input(strung(narrow, [(2000, 3000), (8000, 3000)], tilt: 0.0))
  town = `{"units": "mm", "pathway": 900, "setbacks": {"obstruction": 300}}`
  expect brief(bungalow(panels, [tower]), town) == Brief {
    exit_code: 4,
    arrays: [
      "1x1 from P1 on S: eave 2150, ridge 3150, rake 1500",
      "1x1 from P2 on S: eave 2150, ridge 3150, rake 500",
    ],
    details: ["On S, tower is under panel P1."],
    fire_access: """
      FIRE ACCESS (mm, rounded down)
      Panels cover 5.4% of the roof.
      Face  Check        Result     Needs  Has
      S     obstruction  fail         300    0
      S     pathway      unchecked    900    -
      - The obstruction check of S fails at panel P1.
      - The pathway of S may be blocked by tower. Check it by hand.
      """,
  }
}

test "a pathway passes by a narrower side that nothing may block" with scenarios {
  vent = houses.pipe("vent", 4110, 500, 101)
  given = houses.of([pitched("S", 0, 5070, [west_chimney(), vent])], row(narrow, 3, 1600, 2000))
  expected = """
    Face  Check    Result  Needs  Has
    S     pathway  pass      900  930
    """
  with_tool(() => {
    expect run_with_pathway(given) == CommandResult { stdout: expected }
  })
}

test "the JSON names just the obstructions that may block a clear side" with scenarios {
  pipes = [houses.pipe("vent", 4130, 500, 101), houses.pipe("flue", 2500, 500, 101)]
  given = houses.of([pitched("S", 0, 5070, pipes + [west_chimney()])], row(narrow, 3, 1600, 2000))
  with_tool(() => {
    checked = run_with_rules(given, pathway_rules, "--format json")
    expect checked.exit_code == 5
    expect checked.stdout.words()
      .list()
      .join("")
      .ends_with(
        `"result":"unchecked","needs":900,"panel_ids":[],"obstruction_ids":["vent","chimney"]}]}}`
      )
  })
}

test "a blocked pathway's line is among the failures, in the checks' order, and a failure exits with 4"
    with scenarios {
  // The flue is the garage's, so it's told last, and the duct is near both sides.
  duct = houses.obstruction("duct", box(100, 300, 4900, 400))
  garage = pitched("garage", 5000, 9000, [houses.pipe("flue", 5000, 3500, 200)])
  south = pitched("S", 0, 5000, [houses.pipe("vent", 4500, 1000, 100), duct])
  panels = strung(narrow, [(-2000, 1000), (2500, 2000)])
  given = houses.of([pitched("shed", -4000, 0), garage, south], panels)
  expected = """
    - The eave check of shed fails at panel P1.
    - The eave check of S fails at panel P2.
    - The pathway of S may be blocked by vent, duct and flue. Check it by hand.

    """
  with_tool(() => {
    checked = run_with_rules(given, `{"units": "mm", "setbacks": {"eave": 1500}, "pathway": 900}`)
    expect checked.exit_code == 4 and checked.stdout.ends_with(expected)
  })
}
