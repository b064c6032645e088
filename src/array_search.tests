import random
import ./design { Design }
import ./houses { block, level }
import ./rectangles
import ./regions
import ./samples { flat_face, from_above, limits, on_flat_roof, panel_at, pictured }

// Each array's size and first panel.
fn summary(given: Design) -> Text {
  site = layout.of(given)
  find(site, limits)
    .map(array => "{array.rows}x{array.columns}@{site.panels[array.members[0]].id}")
    .join(" ")
}

expect summary(on_flat_roof([])) == ""
expect summary(on_flat_roof(pictured("####/#.##/####"))) == "1x4@a1 1x1@b1 1x2@b3 1x4@c1"

test "two models side by side are two arrays" {
  expect summary(on_flat_roof(pictured("oo#/oo#"))) == "2x2@a1 2x1@a3"
}

test "a grid that runs across two faces is two arrays" {
  faces = [flat_face("west", 0, 0, 3530, 30_000), flat_face("east", 3530, 0, 9000, 30_000)]
  expect summary(Design { ..on_flat_roof(pictured("###/###")), faces }) == "2x2@a1 2x1@a3"
}

test "a panel that's turned or tilted isn't in its neighbors' array" {
  var panels = pictured("###")
  match each(0..3) {
    0 => panels[2] = design.Panel { ..panel_at("a3", 4390, 20_000), orientation: :landscape }
    1 => panels[2].tilt = 10.0
    else => panels[2].azimuth = 0.0
  }

  expect summary(on_flat_roof(panels)) == "1x2@a1 1x1@a3"
}

test "a long row is found whether the face's azimuth is a little off, or the panels' is" {
  var given = on_flat_roof(pictured("############"))
  if each(false, true) {
    given.faces[0].azimuth = 181.5
  } else {
    for edit panel in given.panels { panel.azimuth = 181.5 }
  }

  expect summary(given) == "1x12@a1"
}

test "angles at the very edge of the tolerance pass the check" {
  var panels = pictured("##")
  apart = 2.0 + 1e-9 + F64(each(-8..8)) * 1e-14
  if each(false, true) { panels[1].tilt = apart } else { panels[1].azimuth += apart }
  expect summary(on_flat_roof(panels)) is "1x2@a1" | "1x1@a1 1x1@a2"
}

type Tolerance = Int where 1 <= it <= 500

// The search has to pass the check on any design, since the program stops if it doesn't.
test "scattered panels of any size pass the check, whatever the options" (
  seed: u32,
  tolerance: Tolerance,
) {
  var rng = random.new(seed), given = on_flat_roof([])
  (width, length) = (rng.between(100, 1200), rng.between(100, 1200))
  given.models[0].width = design.SideMillimeters.units(width * 100)
  given.models[0].length = design.SideMillimeters.units(length * 100)
  (nudge, turn) = (rng.below(tolerance), rng.float() * 3.0)
  for at in 0..36 {
    if rng.chance(0.2) { continue }
    x = 2000 + at % 6 * (width + 20) + rng.between(-nudge, nudge)
    y = 2000 + at / 6 * (length + 20) + rng.between(-nudge, nudge)
    (tilt, azimuth) = (rng.float() * turn, 181.0 + rng.float() * turn)
    given.panels.push(design.Panel { ..panel_at("P{at}", x, y), tilt, azimuth })
  }

  options = Limits { tolerance: tolerance * 1000, max_gap: rng.below(1000) * 1000 }
  site = layout.of(given)
  expect find(site, options).all(array => array_checks.is_lined_up(array, site, options))
}

// A level roof that's large enough for any block.
fn warehouse(panels: [design.Panel]) -> Design {
  houses.of([flat_face("roof", -900_000, -900_000, 900_000, 900_000)], panels)
}

test "blocks that are far apart are one array each, though their azimuths are alike" {
  panels = block("a", 4, 12, level(170.0), 0, 0) + block("b", 3, 12, level(171.5), 0, -50_000)
  expect summary(warehouse(panels)) == "4x12@a0 3x12@b0"
}

test "a stray angle far away doesn't part a block whose angles vary" {
  var panels = block("a", 1, 4, level(180.0), 0, 0) + block("b", 1, 1, level(182.5), 50_000, 0)
  panels[0].azimuth = 179.0
  panels[1].azimuth = 179.0
  panels[2].azimuth = 180.9
  panels[3].azimuth = 180.9
  expect summary(warehouse(panels)) == "1x4@a0 1x1@b0"
}

// Each array's panels, whatever order the arrays are listed in.
fn memberships(panels: [design.Panel]) -> List<List<design.Id>> {
  site = layout.of(warehouse(panels))
  find(site, limits).map(array => array.members.map(at => site.panels[at].id)).sorted()
}

test "blocks with holes, at any angles, have the fewest rectangles that each has alone" (
  seed: u32,
) {
  var rng = random.new(seed), together = List<design.Panel>(), alone = List<List<design.Id>>()
  (tilt, azimuth) = (rng.float() * 70.0, rng.float() * 360.0)
  for at in 0..4 {
    turned = azimuth + rng.float() * 3.0
    slope = Slope {
      tilt: tilt + rng.float() * 3.0,
      azimuth: if turned > 360.0 { turned - 360.0 } else { turned },
    }

    (rows, columns) = (rng.between(1, 5), rng.between(1, 14))
    var panels = List<design.Panel>(), cells = Set<rectangles.Cell>()
    for place, panel in block("{at}/", rows, columns, slope, at * 40_000, 0) {
      if rng.chance(0.1) { continue }
      panels.push(panel)
      cells.add(rectangles.Cell { row: place / columns, column: place % columns })
    }

    expect memberships(panels).size == rectangles.divide(cells).size
    alone.append(memberships(panels))
    together.append(panels)
  }

  rng.shuffle(edit together)
  expect memberships(together) == alone.sorted()
}

// A block that's turned about its first panel, which is `x` millimeters east of the origin.
fn block_at(id: Str, rows: Int, columns: Int, slope: Slope, x: Int) -> List<design.Panel> {
  houses.moved(block(id, rows, columns, slope, 0, 0), x, 0)
}

test "blocks that nearly touch are one array each, though their azimuths are alike" {
  panels = block_at("a", 4, 12, level(180.0), 0) + block_at("b", 3, 12, level(178.5), 14_000)
  expect summary(warehouse(panels)) == "4x12@a0 3x12@b0"
}

test "so are blocks whose tilts are alike" {
  panels = block_at("a", 4, 3, Slope { tilt: 62.0, azimuth: 180.0 }, 0)
    + block_at("b", 4, 2, Slope { tilt: 60.0, azimuth: 180.0 }, 3500)
  expect summary(warehouse(panels)) == "4x3@a0 4x2@b0"
}

test "full blocks side by side never take more arrays than there are blocks" (seed: u32) {
  var rng = random.new(seed), panels = List<design.Panel>(), x = 0
  (tilt, count) = (rng.float() * 70.0, rng.between(2, 5))
  for at in 0..count {
    slope = Slope { tilt: tilt + F64(rng.below(3)), azimuth: 179.0 + rng.float() * 2.0 }
    columns = rng.between(1, 14)
    panels.append(block_at("{at}/", rng.between(1, 4), columns, slope, x))
    x += columns * 1154 + rng.between(200, 600)
  }

  expect memberships(panels).size <= count
}

// How far east and west, or north and south, the panels reach.
fn span_of(panels: [design.Panel], is_north: Bool) -> (Int, Int) {
  corners = layout.of(warehouse(panels)).panels.flat_map(panel => panel.footprint.shape)
  box = regions.Bounds.around(corners)
  if is_north { (box.south, box.north) } else { (box.west, box.east) }
}

// Each block is pushed up to the last, until at most `gap` millimeters part them at one corner.
// Their azimuths differ by anything from a hair to over 2 degrees, and their tilts may vary too.
test "full blocks take no more arrays together than alone, however near they are" (
  seed: u32,
  is_stacked: Bool,
) {
  var rng = random.new(seed), together = List<design.Panel>(), alone = 0, end = 0
  (tilt, turn, gap) = (rng.float() * 30.0, each(0.001, 2.0, 4.0), rng.between(0, 200))
  (step, unevenness) = each((0.0, 0.0), (2.0, 0.0), (1.0, 1.9))
  for at in 0..rng.between(2, 4) {
    slope = Slope { tilt: tilt + rng.float() * step, azimuth: 180.0 + (rng.float() - 0.5) * turn }
    var panels = block("{at}/", rng.between(1, 6), rng.between(1, 12), slope, 0, 0)
    for edit panel in panels { panel.tilt += rng.float() * unevenness }

    (low, high) = span_of(panels, is_stacked)
    along = end + rng.between(0, gap) * 1000 - low
    aside = rng.between(-70, 70) * 1000
    for edit panel in panels {
      panel.x += design.Millimeters.units(if is_stacked { aside } else { along })
      panel.y += design.Millimeters.units(if is_stacked { along } else { aside })
    }

    end = along + high
    alone += memberships(panels).size
    together.append(panels)
  }

  expect memberships(together).size <= alone
}

test "exact blocks aren't out of line, whichever way their roof and their neighbors face" (
  seed: u32,
) {
  var rng = random.new(seed), panels = List<design.Panel>(), x = 0
  tilt = rng.float() * 70.0
  for at in 0..rng.between(1, 3) {
    slope = Slope { tilt, azimuth: 178.5 + rng.float() * 3.0 }
    columns = rng.between(1, 4)
    panels.append(block_at("{at}/", rng.between(1, 2), columns, slope, x))
    x += columns * 1154 + rng.between(400, 600)
  }

  // Only the rounding of their positions is left, which is a few micrometers.
  expect find(layout.of(warehouse(panels)), limits).all(array => array.offset <= 10)
}

// The panels on a roof of their own slope, with every azimuth rounded to a whole degree.
fn with_rounded_azimuths(panels: [design.Panel]) -> Design {
  var given = warehouse(panels)
  for edit panel in given.panels { panel.azimuth = panel.azimuth.round() }
  given.faces[0].pitch = given.panels[0].tilt
  given.faces[0].azimuth = given.panels[0].azimuth
  given
}

test "a block is one array though the export rounds its azimuth to a whole degree" {
  panels = block("a", 3, 12, Slope { tilt: 26.6, azimuth: 203.55 }, 0, 0)
  expect summary(with_rounded_azimuths(panels)) == "3x12@a0"
}

// Moves each panel by up to `most` millimeters each way, along its slope.
fn nudged(edit rng: random.Rng, panels: [design.Panel], most: Int) -> List<design.Panel> {
  panels.map(panel => {
    (across, up) = (rng.between(-most, most), rng.between(-most, most))
    (east, north) = from_above(across, up, panel.tilt, panel.azimuth)
    design.Panel { ..panel, x: panel.x + east, y: panel.y + north }
  })
}

test "a block with holes and small offsets has its fewest rectangles, at any rounded azimuth" (
  seed: u32,
) {
  var rng = random.new(seed), panels = List<design.Panel>(), cells = Set<rectangles.Cell>()
  slope = Slope { tilt: rng.float() * 70.0, azimuth: rng.float() * 360.0 }
  (short, long) = (rng.between(1, 4), rng.between(1, 30))
  (rows, columns) = if rng.chance(0.5) { (short, long) } else { (long, short) }
  for place, panel in block("a", rows, columns, slope, 0, 0) {
    if place > 0 and rng.chance(0.05) { continue }
    panels.push(panel)
    cells.add(rectangles.Cell { row: place / columns, column: place % columns })
  }

  given = with_rounded_azimuths(nudged(edit rng, panels, rng.below(6)))
  expect find(layout.of(given), limits).size == rectangles.divide(cells).size
}

test "a staircase that rounding can't explain isn't taken for a row" {
  // Each step is 1.5 degrees, of which half a degree is let off.
  panels =
    block("a", 1, 6, level(181.5), 0, 0).map(panel => design.Panel { ..panel, azimuth: 180.0 })
  expect summary(warehouse(panels)) == "1x3@a0 1x3@a3"
}

test "two tidy blocks are two arrays, though only some of their columns line up" {
  var rng = random.new(4)
  panels = block("a", 2, 10, level(180.0), 0, 0) + block("b", 3, 8, level(180.0), 40, -3484)
  expect summary(warehouse(nudged(edit rng, panels, 10))) == "2x10@a0 3x8@b0"
}

test "tidy blocks in a line never take more arrays than there are blocks, however they're offset" (
  seed: u32,
  is_stacked: Bool,
) {
  var rng = random.new(seed), panels = List<design.Panel>(), along = 0
  slope = Slope { tilt: rng.float() * 70.0, azimuth: rng.float() * 360.0 }
  count = rng.between(2, 4)
  for at in 0..count {
    (rows, columns, gap) = (rng.between(1, 5), rng.between(1, 10), rng.between(10, 30))
    (shift, offset) = (rng.between(-2, 2), rng.between(-70, 70))
    (left, top) = if is_stacked {
      (shift * 1154 + offset, -along)
    } else {
      (along, shift * 1742 + offset)
    }

    panels.append(
      nudged(edit rng, block("{at}/", rows, columns, slope, left, top, gap), rng.below(20))
    )
    along += if is_stacked { rows * (1722 + gap) } else { columns * (1134 + gap) }
  }

  expect memberships(panels).size <= count
}

test "neighbors at the widest gap and offset are one array, whichever way they face" {
  slope = level(F64(each(0..8)) * 45.0 + 1.5)
  panels = block("a", 1, 1, slope, 0, 0) + block("b", 1, 1, slope, each(-49, 49), -1871)
  expect summary(warehouse(panels)) == "2x1@a0"
}

test "so they are with a wide tolerance, which puts them farther apart from north to south" {
  panels =
    block("a", 1, 1, level(192.0), 0, 0) + block("b", 1, 1, level(192.0), each(-399, 399), -1871)
  expect find(layout.of(warehouse(panels)), Limits { ..limits, tolerance: 400_000 }).size == 1
}

test "of two highest panels, the left one starts a grid, whichever the export lists first" {
  // The lower row is too crooked to be one, so its middle panel goes with the grid that starts
  // first.
  var panels = pictured("#.#/###")
  panels[3].y -= 30
  panels[4].y -= 60
  if each(false, true) { panels.reverse() }
  expect summary(on_flat_roof(panels)) == "1x1@a1 1x2@b1 2x1@a3"
}

test "a grid whose angles differ slightly stays whole, unless parting it saves an array" {
  var panels = pictured("####/#.##/####") + [panel_at("stray", 6080, 19_000)]
  for edit panel in panels {
    if panel.x > 4000 { panel.tilt = 0.1 }
  }

  expect summary(on_flat_roof(panels)) == "1x4@a1 1x1@b1 1x2@b3 1x4@c1 1x1@stray"
}

test "where columns drift apart, the order of the export doesn't decide which of them join" (
  seed: u32,
) {
  var panels = pictured("######/######"), rng = random.new(seed)
  for at in 0..6 { panels[at].x += samples.millimeters(at * 30) }
  before = summary(on_flat_roof(panels))
  rng.shuffle(edit panels)
  expect summary(on_flat_roof(panels)) == before
}

test "an array has its panels' median angles" {
  var panels = pictured("###")
  for at, (tilt, azimuth) in [(1.0, 180.5), (0.0, 179.5), (0.5, 180.25)] {
    panels[at].tilt = tilt
    panels[at].azimuth = azimuth
  }

  expect find(layout.of(on_flat_roof(panels)), limits).map(array => array.slope)
    == [Slope { tilt: 0.5, azimuth: 180.25 }]
}
