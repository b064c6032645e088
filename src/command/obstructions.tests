// The details about chimneys, vents and flues, and their setback.
import server/scenarios
import ../houses { narrow, pitched, row, strung, wide }
import ../samples { box }
import ./runs { Brief, brief }

const obstruction_rules = `{"units": "inches", "setbacks": {"obstruction": 12}}`

test "a ridge chimney that's listed on the other side is under a panel" with scenarios {
  given =
    houses.of([houses.south(), houses.with_chimney(houses.north())], row(wide, 3, 1500.5, 4000))
  expect brief(given) == Brief {
    arrays: ["1x3 from P1 on south: eave 3757, ridge 293, rake 933"],
    details: ["On south, chimney is under panel P2."],
  }
}

test "a ridge chimney that's listed on the other side has a distance" with scenarios {
  given =
    houses.of([houses.south(), houses.with_chimney(houses.north())], row(wide, 3, 1500.5, 3000))
  expect brief(given, options: "--units inches") == Brief {
    arrays: ["1x3 from P1 on south: eave 102, ridge 57, rake 36"],
    details: ["On south, chimney is 29 in from the nearest array, A1."],
  }
}

test "a ridge chimney that's listed on both sides is told once" with scenarios {
  faces = [houses.south(), houses.north()].map(face => houses.with_chimney(face))
  given = houses.of(faces, row(wide, 3, 1500.5, 3000))
  expect brief(given) == Brief {
    arrays: ["1x3 from P1 on south: eave 2603, ridge 1448, rake 933"],
    details: ["On south, chimney is 755 mm from the nearest array, A1."],
  }
}

test "the obstruction check takes in a face's own vent, and a chimney from the other side"
    with scenarios {
  var given = houses.of(houses.cottage(), row(wide, 3, 1500.5, 2700))
  given.faces[0].obstructions = [houses.obstruction("vent", box(500, 2500, 700, 2700))]
  given.faces[1].obstructions = [houses.obstruction("chimney", box(3500, 3300, 4100, 4600))]
  town = `{"units": "inches", "setbacks": {"ridge": 18, "obstruction": 12}}`
  expect brief(given, town, "--units inches") == Brief {
    exit_code: 4,
    arrays: ["1x3 from P1 on south: eave 88, ridge 25, rake 36"],
    details: [
      "On south, chimney is under panel P3.",
      "On south, vent is 9 in from the nearest array, A1.",
    ],
    fire_access: """
      FIRE ACCESS (in, rounded down)
      Panels cover 10.6% of the roof.
      Face   Check        Result  Needs  Has
      south  ridge        pass       18   25
      south  obstruction  fail       12    0
      - The obstruction check of south fails at panels P1, P2 and P3.
      """,
  }
}

test "a round flue's distance is from its rim to a panel's corner" with scenarios {
  var flat = houses.behind_parapets("flat", 0, 0, 8000, 6000)
  flat.obstructions = [houses.pipe("flue", 3100, 3650, 600)]
  given = houses.of([flat], row(narrow, 1, 2000, 2000, tilt: 0.0))
  expect brief(given, options: "--units inches") == Brief {
    arrays: ["1x1 from P1 on flat: parapet 45"],
    details: ["On flat, flue is 27 in from the nearest array, A1."],
  }
}

test "a round vent and a chimney are told in the design's order, and share a check" with scenarios {
  chimney = houses.obstruction("chimney", box(300, 1700, 900, 2300))
  south = pitched("south", 0, 8000, [houses.pipe("vent", 4200, 1800, 150), chimney])
  given = houses.of([south], row(narrow, 2, 2000, 2000))
  expect brief(given, obstruction_rules, "--units inches") == Brief {
    arrays: ["1x2 from P1 on south: eave 57, ridge 57, rake 59"],
    details: [
      "On south, vent is 23 in from the nearest array, A1.",
      "On south, chimney is 23 in from the nearest array, A1.",
    ],
    fire_access: """
      FIRE ACCESS (in, rounded down)
      Panels cover 9.3% of the roof.
      Face   Check        Result  Needs  Has
      south  obstruction  pass       12   23
      """,
  }
}

test "a round vent between two panels is under both" with scenarios {
  south = pitched("south", 0, 8000, [houses.pipe("vent", 2510, 2000, 110.5)])
  given = houses.of([south], row(narrow, 3, 2000, 2000))
  expect brief(given, obstruction_rules) == Brief {
    exit_code: 4,
    arrays: ["1x3 from P1 on south: eave 1459, ridge 1459, rake 1500"],
    details: ["On south, vent is under panels P1 and P2."],
    fire_access: """
      FIRE ACCESS (in, rounded down)
      Panels cover 13.9% of the roof.
      Face   Check        Result  Needs  Has
      south  obstruction  fail       12    0
      - The obstruction check of south fails at panels P1 and P2.
      """,
  }
}

test "a round flue counts on the face that its rim reaches onto" with scenarios {
  main_roof = pitched("house", 0, 5000, [houses.pipe("flue", 4900, 2000, 500)])
  panels = strung(narrow, [(3500, 2000), (5890, 2000)])
  given = houses.of([main_roof, pitched("garage", 5000, 9000)], panels)
  expect brief(given, obstruction_rules, "--units inches") == Brief {
    exit_code: 4,
    arrays: [
      "1x1 from P1 on house: eave 57, ridge 57, rake 39",
      "1x1 from P2 on garage: eave 57, ridge 57, rake 15",
    ],
    details: [
      "On house, flue is 25 in from the nearest array, A1.",
      "On garage, flue is 9 in from the nearest array, A2.",
      "W1's string from panel P1 runs across house and garage.",
    ],
    fire_access: """
      FIRE ACCESS (in, rounded down)
      Panels cover 8.2% of the roof.
      Face    Check        Result  Needs  Has
      house   obstruction  pass       12   25
      garage  obstruction  fail       12    9
      - The obstruction check of garage fails at panel P2.
      """,
  }
}
