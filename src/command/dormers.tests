// Panels that are under a dormer, on one or beside one.
import server/scenarios
import ../design
import ../houses { row, sloping, wide }
import ../main { with_tool }
import ../samples { box, panel_at }
import ./runs { Brief, brief, run_on }

test "panels that run under a dormer are named" with scenarios {
  given = houses.of([houses.south(), houses.dormer()], row(wide, 3, 1500.5, 2000))
  expect brief(given) == Brief {
    arrays: ["1x3 from P1 on south: eave 1448, ridge 2603, rake 933"],
    details: [
      "Seen from above, the face dormer overlaps panels P2 and P3 of south. Check which is on top.",
    ],
  }

  with_tool(() => {
    expect run_on(given, "--format json").stdout.contains(`"kind": "other_face"`)
  })
}

test "an uncut dormer's own panels overlap the face around it, and aren't over the dormer"
    with scenarios {
  outline = box(3000, 1000, 6000, 4000)
  south = design.Face { ..houses.south(), obstructions: [houses.obstruction("dormer", outline)] }
  on_dormer = design.Panel { ..panel_at("D1", 0, 2400), model: "M", tilt: 10.0 }
  panels = row(wide, 1, 1500.5, 2000) + [
    design.Panel { ..on_dormer, x: 3900.5, next: "D2" },
    design.Panel { ..on_dormer, id: "D2", x: 5054.5, input: "B" },
  ]

  expect brief(houses.of([south, houses.dormer()], panels)) == Brief {
    arrays: [
      "1x1 from P1 on south: eave 1448, ridge 2603, rake 933",
      "1x2 from D1 on dormer: eave 560, rake 333, wall 763",
    ],
    details: [
      "Seen from above, the face south overlaps panels D1 and D2 of dormer. Check which is on top.",
      "On south, dormer is 932 mm from the nearest array, A1.",
    ],
  }
}

test "a panel that only touches a cut-out dormer has no detail" with scenarios {
  south = sloping("south", [
    (0, 0, :eave),
    (3000, 0, :wall),
    (3000, 3000, :wall),
    (6000, 3000, :wall),
    (6000, 0, :eave),
    (10_000, 0, :rake),
    (10_000, 5000, :ridge),
    (0, 5000, :rake),
    (0, 0, :eave),
  ])

  var dormer = houses.dormer()
  for edit corner in dormer.outline { corner.y -= 1000 }
  given = houses.of([south, dormer], row(wide, 1, 2433, 2000))
  expect brief(given, options: "--units inches")
    == Brief { arrays: ["1x1 from P1 on south: eave 57, ridge 102, rake 73, wall 0"] }
}

test "a dormer that's cut out and listed is an obstruction only to the face around it"
    with scenarios {
  var south = sloping("south", [
    (0, 0, :eave),
    (4500, 0, :wall),
    (4500, 1000, :wall),
    (3000, 1000, :wall),
    (3000, 4000, :wall),
    (6000, 4000, :wall),
    (6000, 1000, :wall),
    (4500, 1000, :wall),
    (4500, 0, :eave),
    (10_000, 0, :rake),
    (10_000, 5000, :ridge),
    (0, 5000, :rake),
  ])

  south.obstructions = [houses.obstruction("dormer", box(3000, 1000, 6000, 4000))]
  on_south = row(wide, 1, 1500.5, 2000)[0]
  on_dormer = design.Panel { ..on_south, id: "D1", x: 4400.5, y: 2500, tilt: 10.0, input: "B" }
  given = houses.of([south, houses.dormer()], [on_south, on_dormer])
  town = `{"units": "mm", "setbacks": {"obstruction": 300}, "pathway": 900}`
  expect brief(given, town) == Brief {
    arrays: [
      "1x1 from P1 on south: eave 1448, ridge 2603, rake 933, wall 932",
      "1x1 from D1 on dormer: eave 662, rake 833, wall 662",
    ],
    details: ["On south, dormer is 932 mm from the nearest array, A1."],
    fire_access: """
      FIRE ACCESS (mm, rounded down)
      Panels cover 7.3% of the roof.
      Face    Check        Result  Needs   Has
      south   obstruction  pass      300   932
      south   pathway      pass      900  7932
      dormer  pathway      pass      900  1032
      """,
  }
}
