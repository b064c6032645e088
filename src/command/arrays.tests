// How panels are divided into arrays, and the options that decide it.
import json
import random
import server/scenarios { run_command }
import ../design
import ../houses { block, bungalow, each_to_input, level, narrow, strung }
import ../main { with_tool }
import ../permit
import ../samples { box, on_flat_roof, panel_at, pictured }
import ./runs { Brief, brief }

test "a grid around a chimney is cut along its rows" with scenarios {
  panels = each_to_input(houses.moved(pictured("####/#.##/####"), -500, -14_500))
  chimney = houses.obstruction("chimney", box(2400, 3580, 2800, 3980))
  expect brief(bungalow(panels, [chimney])) == Brief {
    arrays: [
      "1x4 from a1 on S: eave 4650, ridge 650, rake 1000",
      "1x1 from b1 on S: eave 2930, ridge 2370, rake 1000",
      "1x2 from b3 on S: eave 2930, ridge 2370, rake 3040",
      "1x4 from c1 on S: eave 1210, ridge 4090, rake 1000",
    ],
    details: [
      "On S, chimney is 240 mm from the nearest array, A3.",
      "A1, A2, A3 and A4 are built as one grid, which isn't a full rectangle.",
    ],
  }
}

test "a row on racks is one array, though its tilts vary and it hangs over the rake"
    with scenarios {
  var panels = strung(narrow, [(800, 2000), (2520, 2000), (4240, 2000)], tilt: 10.0)
  for edit panel in panels { panel.orientation = :landscape }
  panels[2].tilt = 11.0
  expect brief(bungalow(each_to_input(panels))) == Brief {
    arrays: ["1x3 from P1 on S: eave 1507, ridge 4507, rake 0"],
    details: [
      "A1 crosses the rake of S at panel P1. Its clearance is listed as 0.",
      "A1 has panels at slightly different angles. The median is listed.",
      "A1 doesn't lie flat on S. Its clearances are from the roof beneath it.",
    ],
  }
}

test "the options decide what counts as one grid" with scenarios {
  // These are 200 mm apart, and 60 mm out of line.
  input = json.encode(on_flat_roof([panel_at("P1", 2000, 3000), panel_at("P2", 3200, 3060)]))
  with_tool(() => {
    expect run_command("- --tolerance 60", input: input).stdout.contains("A2")
    expect run_command("- --max-gap 200", input: input).stdout.contains("A2")
    joined = run_command("- --tolerance 60 --max-gap 200", input: input).stdout
    expect joined.contains("A1") and not joined.contains("A2")
    expect run_command("- --tolerance 0", input: input).exit_code == 2
  })
}

test "a neighbor at both options' limits joins an array, and one a millimeter farther doesn't"
    with scenarios {
  panels = strung(narrow, [(2000, 3000), (3200, 3060), (4401, 3060)], tilt: 0.0)
  given = bungalow(each_to_input(panels))
  expect brief(given, options: "--tolerance 60 --max-gap 200") == Brief {
    arrays: [
      "1x2 from P1 on S: eave 2150, ridge 3090, rake 1500",
      "1x1 from P3 on S: eave 2210, ridge 3090, rake 3901",
    ],
    details: ["A1 has panels up to 60 mm out of line."],
  }
}

// Panels on a roof of this slope, at these places along it, as they'd be exported.
fn export_on_slope(pitch: F64, azimuth: F64, places: [(Int, Int)]) -> Text {
  roof = samples.flat_face("roof", -90_000, -90_000, 90_000, 90_000)
  panels = List.filled_by(places.size, at => {
    (x, y) = samples.from_above(places[at].0, places[at].1, pitch, azimuth)
    design.Panel { ..panel_at("P{at}", 0, 0), x, y, tilt: pitch, azimuth }
  })

  json.encode(design.Design {
    ..on_flat_roof(panels),
    faces: [design.Face { ..roof, pitch, azimuth }],
  })
}

fn array_count(input: Str, options: Str) -> Int {
  printed = run_command("- --format json {options}", input: input).stdout
  json.decode_strict<permit.Permit>(printed).arrays.size
}

test "a block whose gaps are just the widest allowed is one array on a pitched roof"
    with scenarios {
  input = export_on_slope(26.6, 203.7, List.filled_by(40, at => (at % 10 * 1150, at / 10 * 1850)))
  with_tool(() => { expect array_count(input, "") == 1 })
}

test "on any slope, what's just at an option's limit is allowed, and a millimeter more isn't" (
  seed: u32,
) with scenarios {
  var rng = random.new(seed)
  (pitch, azimuth) = (rng.float() * 80.0, rng.float() * 360.0)
  (offset, gap) = (rng.between(1, 400), rng.between(0, 700))
  options = "--tolerance {offset} --max-gap {gap}"

  // Where a neighbor is at the limit, and which way is past it. Panels are 1000 by 1700.
  neighbors = [
    ((1000 + gap, offset), (1, 0)),
    ((1000 + gap, offset), (0, 1)),
    ((offset, 1700 + gap), (1, 0)),
    ((offset, 1700 + gap), (0, 1)),
  ]

  with_tool(() => {
    for ((across, up), (right, higher)) in neighbors {
      for past in 0..2 {
        places = [(0, 0), (across + past * right, up + past * higher)]
        expect array_count(export_on_slope(pitch, azimuth, places), options) == 1 + past
      }
    }

    overlapping = [(0, 0), (1000 - offset, 0)]
    expect array_count(export_on_slope(pitch, azimuth, overlapping), options) == 1
  })
}

fn on_level_roof(panels: [design.Panel]) -> design.Design {
  houses.of([houses.behind_parapets("r", -3000, -3000, 30_000, 12_000)], each_to_input(panels))
}

test "two full blocks that nearly touch, 2 degrees apart, are two arrays" with scenarios {
  west = block("a", 6, 12, level(180.0), 0, 8600, model: narrow)
  east = block("b", 6, 12, level(182.0), 0, 8600, model: narrow)
  panels = west + houses.moved(east, 12_320, 0)
  expect brief(on_level_roof(panels))
    == Brief { arrays: ["6x12 from a0 on r: parapet 2150", "6x12 from b0 on r: parapet 1741"] }
}

test "so are two stacked rows, 1.5 degrees apart" with scenarios {
  lower = block("a", 1, 4, level(180.0), 0, 0, model: narrow)
  upper = block("b", 1, 4, level(178.5), 0, 0, model: narrow)
  panels = lower + houses.moved(upper, 0, 1850)
  with_tool(() => {
    expect array_count(json.encode(on_level_roof(panels)), "") == 2
  })
}
