fn facing(azimuth: Azimuth) -> Slope { Slope { tilt: 60.0, azimuth } }

test "a slope of 60 degrees doubles distances up it, and leaves those across it" {
  plan = Point { x: 300, y: 400 }
  expect facing(180.0).locate(plan) == Point { x: 300, y: 800 }
  expect facing(0.0).locate(plan) == Point { x: -300, y: -800 }
  expect facing(90.0).locate(plan) == Point { x: 400, y: -600 }
  expect facing(270.0).locate(plan) == Point { x: -400, y: 600 }
  expect facing(225.0).locate(Point { x: 1000, y: 1000 }) == Point { x: 0, y: 2828 }
}

fn groups_of(slopes: [Slope]) -> List<List<Size>> {
  group_within_tolerance(List.filled_by(slopes.size, at => at), at => slopes[at])
    .map(group => group.sorted())
    .sorted()
}

fn by_azimuth(azimuths: [Azimuth]) -> Text {
  "{groups_of(azimuths.map(azimuth => facing(azimuth)))}"
}

expect by_azimuth([]) == "[]"
expect by_azimuth([359.5, 180.0, 0.5, 360.0, 0.0]) == "[[0, 2, 3, 4], [1]]"
expect by_azimuth([178.2, 179.9, 180.1, 180.3]) == "[[0], [1, 2, 3]]"
expect typical([facing(359.0), facing(0.5), facing(359.5)]).azimuth == 359.5

test "only the very same azimuths are grouped by azimuth, however north is written" {
  azimuths: List<Azimuth> = [0.0, 180.0, 360.0, 180.0001, -0.0]
  expect "{group_by_exact_azimuth([0, 1, 2, 3, 4], at => facing(azimuths[at]))}"
    == "[[0, 2, 4], [1], [3]]"
}

test "tilts may differ by 2 degrees, and no more" {
  slopes = [14.1, 16.1, 30.0, 32.1].map(tilt => Slope { tilt, azimuth: 180.0 })
  expect "{groups_of(slopes)}" == "[[0, 1], [2], [3]]"
}

test "each slope is in one group, with none but those like it" (angles: List<(u8, u8)>) {
  slopes = angles.map(((tilt, turn)) => {
    Slope { tilt: F64(tilt % 8) / 2.0, azimuth: F64((715 + Int(turn)) % 720) / 2.0 }
  })

  groups = groups_of(slopes)
  expect groups.flat_map(group => group).sorted() == List.filled_by(slopes.size, at => at)
  for group in groups {
    for a in group {
      expect group.all(b => (slopes[a].tilt - slopes[b].tilt).abs() <= 2.0)
      expect group.all(b => turn_between(slopes[a].azimuth, slopes[b].azimuth) <= 2.0)
    }
  }
}
