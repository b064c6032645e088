import random { Rng }
import ./design { Design }
import ./houses
import ./notes { Note }
import ./permit { Permit }
import ./roof_model { Place }
import ./roofs
import ./samples { box, limits, on_flat_roof, only, panel_at, pictured }
import ./lists
import ./array_search

// The checks on a design, for rules that have these members besides their units.
fn summary(given: Design, members: Str, units: Unit = :mm) -> List<Text> {
  town = rules.read("\{\"units\": \"{units.name}\", {members}}")
  site = layout.of(given)
  report(site, array_search.find(site, limits), town).checks.map(each => {
    words: List<Text> = [each.subject.name, each.verdict.word, "{each.has else -1}"]
    (words + each.panel_ids + (each.obstruction_ids else [])).join(" ")
  })
}

// The panel is 1000 by 1700, so its left side is at `left`.
fn beside_rake(left: design.Coordinate) -> Design {
  on_flat_roof([design.Panel { ..panel_at("P", 0, 15_000), x: left + 500 }])
}

test "just what's needed passes, and a micrometer less fails, in either unit" {
  expect summary(beside_rake(900), `"setbacks": {"rake": 900}`) == ["rake pass 900"]
  expect summary(beside_rake(899.999), `"setbacks": {"rake": 900}`) == ["rake fail 899 P"]
  expect summary(beside_rake(914.4), `"setbacks": {"rake": 36}`, :inches) == ["rake pass 36"]
  expect summary(beside_rake(914.399), `"setbacks": {"rake": 36}`, :inches) == ["rake fail 35 P"]
}

test "a panel that hangs over an edge has 0, and a kind that the face lacks isn't checked" {
  expect summary(beside_rake(-200), `"setbacks": {"hip": 1, "rake": 1}`) == ["rake fail 0 P"]
}

test "a failure names just the panels that are too near, array by array and row by row" {
  expect summary(on_flat_roof(pictured("##o/##o/##o")), `"setbacks": {"ridge": 433}`, :inches)
    == ["ridge fail 360 a1 a2 b1 b2 a3 b3"]
}

test "a panel that's wholly inside an obstruction, or wholly over one, has 0" {
  var given = on_flat_roof([panel_at("P1", 5000, 5000), panel_at("P2", 20_000, 5000)])
  expect summary(given, `"setbacks": {"obstruction": 1}`).is_empty()
  (low, high) = each((1000, 9000), (4990, 5010))
  corners = box(low, low, high, high)
  given.faces[0].obstructions = [houses.obstruction("tank", corners)]
  expect summary(given, `"setbacks": {"obstruction": 1}`) == ["obstruction fail 0 P1"]
}

// The west rake is the one clear side, with 28,900 to spare.
fn pathway_among(obstructions: [design.Obstruction], needs: Int = 900, units: Unit = :mm) -> Text {
  var given = beside_rake(28_900)
  given.faces[0].obstructions = obstructions
  summary(given, "\"pathway\": {needs}", units).join("")
}

test "an obstruction that's just as far as is needed doesn't block, and one a micrometer nearer may" {
  (needs, units, micrometers) = each((900, Unit.mm, 900_000), (36, Unit.inches, 914_400))
  is_nearer = each(false, true)
  x = design.Millimeters.units(micrometers - if is_nearer { 1 } else { 0 })
  corners = [(x, 100), (x + 200, 100), (x, 300)].map(((east, north)) => design.Position {
    x: east,
    y: samples.millimeters(north),
  })

  vent = each(
    design.Obstruction { id: "vent", outline: corners },
    design.Obstruction { id: "vent", x: x + 50, y: 200, diameter: 100 },
  )

  expect pathway_among([vent], needs, units)
    == if is_nearer { "pathway unchecked -1 vent" } else { pathway_among([], needs, units) }
}

test "an obstruction that covers a whole side may block it, though its outline is far away" {
  tower = houses.obstruction("tower", box(-5000, -5000, 5000, 35_000))
  expect pathway_among([]) == "pathway pass 28900"
  expect pathway_among([tower]) == "pathway unchecked -1 tower"
}

test "only those near a clear side are named, even if they share an id, and with none it fails" {
  vents = [100, 29_900, 200].map(x => houses.pipe("vent", x, 500, 100))
  expect pathway_among(vents) == "pathway unchecked -1 vent vent"

  var given = on_flat_roof([panel_at("P1", 600, 5000), panel_at("P2", 29_300, 5000)])
  given.faces[0].obstructions = vents
  expect summary(given, `"pathway": 900`) == ["pathway fail 200 P1 P2"]
}

test "a ridge is low by its own face's panels, and keeps its setback" {
  corners = houses.outline([
    (0, 0, :eave),
    (11_000, 0, :rake),
    (11_000, 2500, :ridge),
    (3000, 2500, :rake),
    (3000, 9000, :ridge),
    (0, 9000, :rake),
  ])
  pitch = each(0.0, 30.0)
  face = design.Face { id: "S", pitch, azimuth: 180.0, outline: corners }
  (micrometers, has) = each((2_500_000, 8300), (2_500_001, 1700))
  y = design.Millimeters.units(micrometers)
  panels = [design.Panel { ..panel_at("P", 2200, 0), y, tilt: pitch }, panel_at("Q", 500, 20_000)]
  given = Design {
    ..on_flat_roof(panels),
    faces: [face, samples.flat_face("N", 0, 9000, 9000, 30_000)],
  }

  expect summary(given, `"setbacks": {"ridge": 300}, "pathway": 900`)[..2]
    == ["ridge pass 300", "pathway pass {has}"]
}

fn draw_setbacks(edit rng: Rng, most: Int) -> Map<Subject, Distance> {
  var setbacks = Map<Subject, Distance>()
  for subject in Subject.all.filter(subject => subject is not :pathway) {
    if rng.chance(0.6) { setbacks[subject] = rng.between(1, most) }
  }

  setbacks
}

fn draw_rules(edit rng: Rng, units: Unit) -> Rules {
  most = if units is :mm { 10_000 } else { 800 }
  above = coverage.Tenths.units(rng.below(30))
  crowded = rules.Crowded { above, setbacks: draw_setbacks(edit rng, most) }
  Rules { units, setbacks: draw_setbacks(edit rng, most), crowded, pathway: rng.between(1, most) }
}

// The face's own come first. Other tests show that the details tell those that count on a face.
fn counted_on(given: Design, face: design.Face, told: [Note]) -> List<design.Obstruction> {
  given.faces
    .sorted_by(owner => owner.id != face.id)
    .flat_map(owner => owner.obstructions)
    .filter(each => told.any(note => note.text.starts_with("On {face.id}, {each.id} is ")))
}

// The model's shapes that a rule is about.
fn shapes_of(
  given: Design,
  face: design.Face,
  subject: Subject,
  told: [Note],
) -> List<List<Place>> {
  if subject is :obstruction {
    return counted_on(given, face, told).map(each => roof_model.perimeter_of(face, each))
  }

  lists.positions(face.outline.size)
    .filter(at => face.outline[at].edge.name == subject.name)
    .map(at => roof_model.side_of(roof_model.outline_of(face), at))
}

// The design's one face, with a wall in place of each low ridge. Like that, it's part of a side
// that leads to a ridge, and isn't one of the rakes, hips or valleys that lead to a top.
fn without_low_ridges(given: Design) -> design.Face {
  steep = design.Face { ..given.faces[0], pitch: 45.0 }
  centers = given.panels.map(panel => roof_model.on_roof(steep, panel.x, panel.y))
  var face = given.faces[0]
  for at in 0..face.outline.size {
    ends = roof_model.side_of(roof_model.outline_of(steep), at)
    is_low = centers.any(center => ends.all(end => center[2] - end[2] > 0.001))
    if face.outline[at].edge is :ridge and is_low { face.outline[at].edge = :wall }
  }

  face
}

// The model's sides of a design's one face. From each edge, it walks both ways to see what the edge
// leads to. Drawn faces have no edges of no length.
fn sides_of(given: Design) -> List<List<List<Place>>> {
  face = without_low_ridges(given)
  kinds = face.outline.map(corner => corner.edge)
  if not kinds.has(:ridge) { return sides_to_top(face) }
  var sides = Map<Int, List<List<Place>>>()
  for at, kind in kinds {
    line = roof_model.side_of(roof_model.outline_of(face), at)
    ahead = kinds[at + 1..] + kinds[..at]
    if kind is not :eave | :ridge {
      stops = ahead.filter(other => other is :eave | :ridge)
      to_stop = ahead.find(stops[0]) else panic("it's one of them")
      if stops.first() != stops.last() {
        sides.get_or_insert((at + to_stop) % kinds.size, []).push(line)
      }
    }
  }

  sides.values()
}

// Tries every run of edges. At a pitch of 45 degrees, a corner is as high as it's far uphill.
fn sides_to_top(face: design.Face) -> List<List<List<Place>>> {
  heights = roof_model.outline_of(design.Face { ..face, pitch: 45.0 }).map(place => place[2])
  is_top = heights.map(height => heights.all(other => other - height <= 50_000.0))
  count = heights.size
  var sides = List<List<List<Place>>>()
  for first in 0..count {
    for size in 1..count {
      run = List.filled_by(size, step => (first + step) % count)
      (before, after) = ((first + count - 1) % count, (first + size) % count)
      climbs = face.outline[before].edge is :eave and is_top[after]
      descends = face.outline[after].edge is :eave and is_top[first]
      if (climbs or descends)
          and (run + [after]).count(at => is_top[at]) == 1
          and run.all(at => face.outline[at].edge is :rake | :hip | :valley) {
        sides.push(run.map(at => roof_model.side_of(roof_model.outline_of(face), at)))
      }
    }
  }

  sides
}

fn least(distances: [F64]) -> F64 { distances.min() else panic("there's something to measure") }

// Each panel's distance to the nearest of the shapes.
fn distances(given: Design, shapes: [List<Place>]) -> List<F64> {
  given.panels.map(panel => {
    least(shapes.map(shape => roof_model.distance(roof_model.beneath(given, panel), shape)))
  })
}

// `given` has one face, whose panels are in their arrays' order. They have to be clear of all the
// shapes in one of the choices.
fn expect_true(made: Check, given: Design, choices: [List<List<Place>>], units: Unit) {
  expect made.obstruction_ids is none
  truth = choices.map(shapes => least(distances(given, shapes))).max() else {
    expect made.verdict is :unchecked and made.has is none and made.panel_ids.is_empty()
    return
  }

  step = if units is :mm { 1000 } else { 25_400 }
  has = made.has else panic("it was checked")
  roof_model.expect_rounded_down(
    has * step,
    step,
    truth,
    roof_model.longest_side(roof_model.outline_of(given.faces[0])),
  )
  expect made.verdict == if has >= made.needs { :passed } else { :failed }
  expect made.panel_ids.is_empty() == (made.verdict is :passed)
  expect made.panel_ids == given.panels.map(panel => panel.id).filter(id => made.panel_ids.has(id))
  if made.verdict is :passed { return }
  for at, distance in distances(given, choices.flat_map(shapes => shapes)) {
    spare = distance - F64(made.needs * step)
    expect if made.panel_ids.has(given.panels[at].id) { spare < 20.0 } else { spare >= -0.001 }
  }
}

// It's 0 if the obstruction crosses the side or covers it.
fn distance_to_side(
  face: design.Face,
  obstruction: design.Obstruction,
  side: [List<Place>],
) -> F64 {
  least(side.map(line => roof_model.distance_to_obstruction(face, obstruction, line)))
}

// As `expect_true`, for the pathway of a face that these obstructions count on.
fn expect_true_pathway(made: Check, given: Design, counted: [design.Obstruction], units: Unit) {
  (face, sides) = (given.faces[0], sides_of(given))
  needed = F64(made.needs * if units is :mm { 1000 } else { 25_400 }) - 0.001
  clear = sides.filter(side => least(distances(given, side)) >= needed)
  apart = counted.map(each => clear.map(side => distance_to_side(face, each, side)))
  if apart.all(each => each.all(distance => distance >= needed + 20.0)) {
    expect_true(made, given, sides, units)
    return
  }

  // Within these few micrometers, rounding may decide whether a side is clear or blocked.
  deciding = apart.flat_map(each => each) + clear.map(side => least(distances(given, side)))
  if deciding.any(distance => needed <= distance < needed + 20.0) { return }

  open = lists.positions(clear.size).filter(side => apart.all(each => each[side] >= needed))
  if open.is_empty() {
    blocking = lists.positions(counted.size).filter(at => least(apart[at]) < needed)
    expect made.verdict is :unchecked and made.has is none and made.panel_ids.is_empty()
    expect made.obstruction_ids == blocking.map(at => Text(counted[at].id))
  } else {
    expect made.verdict is :passed
    expect_true(made, given, open.map(side => clear[side]), units)
  }
}

// Puts the panels in the order that the permit lists them.
fn in_listed_order(given: Design, records: Permit) -> Design {
  ids = records.arrays.flat_map(array => array.panel_ids).flat_map(row => row)
  Design { ..given, panels: ids.flat_map(id => given.panels.filter(panel => panel.id == id)) }
}

test "on any building, the checks are the model's, and the rest of the permit is unchanged" (
  seed: u32,
  units: Unit,
  permit_units: Unit,
) {
  var rng = random.new(seed), given = roofs.draw_building(edit rng), count = 0
  for edit face in given.faces {
    for edit obstruction in face.obstructions { obstruction.id += " of {face.id}" }
  }

  town = draw_rules(edit rng, units)
  records = permit.of(layout.of(given), limits, permit_units, town)
  expect Permit { ..records, fire_access: none }
    == permit.of(layout.of(given), limits, permit_units)

  (some(made), some(crowded)) = (records.fire_access, town.crowded) else panic("there are rules")
  expect made.crowded == (made.covered_percent > F64(crowded.above))
  for face in given.faces.filter(face => given.panels.any(panel => panel.face == face.id)) {
    for subject in Subject.all {
      stricter = if made.crowded { crowded.setbacks.get(subject) } else { none }
      usual = if subject is :pathway { town.pathway } else { town.setbacks.get(subject) }
      needs = (stricter else usual) else continue
      shapes = shapes_of(given, face, subject, records.notes)
      if shapes.is_empty() and subject is not :pathway { continue }
      (next, alone) = (made.checks[count], in_listed_order(only(given, face), records))
      expect (next.face, next.subject, next.needs) == (face.id, subject, needs)
      if subject is :pathway {
        expect_true_pathway(next, alone, counted_on(given, face, records.notes), units)
      } else {
        expect_true(next, alone, [shapes], units)
      }

      count += 1
    }
  }

  expect made.checks.size == count
}

test "on any face, with ridges or none, and among any obstructions, the pathway is the model's" (
  seed: u32,
  has_ridges: Bool,
) {
  var rng = random.new(seed), given = roofs.draw(edit rng)
  if given.panels.is_empty() { return }

  // Most edges can be climbed, so that sides are often long.
  var kinds: List<design.EdgeKind> = [
    :eave,
    :eave,
    :rake,
    :rake,
    :hip,
    :hip,
    :valley,
    :wall,
    :parapet,
  ]
  if has_ridges { kinds.extend([:ridge, :ridge]) }
  for edit corner in given.faces[0].outline { corner.edge = kinds[rng.below(kinds.size)] }
  for at in 0..rng.below(8) {
    drawn = roofs.draw_by_edge(edit rng, given.faces[0], "chimney {at}")
    given.faces[0].obstructions.push(drawn)
  }

  town = Rules { units: :mm, pathway: rng.between(1, each(1000, 10_000)) }
  records = permit.of(layout.of(given), limits, :mm, town)
  made = records.fire_access else panic("there are rules")
  expect made.checks.size == 1
  counted = given.faces[0].obstructions
  expect_true_pathway(made.checks[0], in_listed_order(given, records), counted, :mm)
}

// The corners from the end of an eave, at `x`, in to the main roof, whose rake is at `rake`. Each
// wing has an outer rake, and any kind of edge on top. All are below 6 m.
fn draw_wings(edit rng: Rng, x: Int, rake: Int) -> List<(Int, Int, design.EdgeKind)> {
  var corners = List<(Int, Int, design.EdgeKind)>(), y = 0
  count = rng.between(1, 3)
  for at in 0..count {
    across = x + (rake - x) * at / count
    corners.push((across, y, :rake))
    y += rng.between(1, 1000)
    kind = design.EdgeKind.all[rng.below(design.EdgeKind.all.size)]
    corners.push((across, y, if rng.chance(0.5) { :ridge } else { kind }))
    y += if rng.chance(0.5) { 0 } else { rng.between(1, 1000) }
  }

  corners + [(rake, y, :rake)]
}

// This doesn't go by the rule about sides, but by what a firefighter would find.
test "no pathway passes if a row spans the roof, whatever wings are below it" (seed: u32) {
  var rng = random.new(seed)
  (pitch, azimuth) = (rng.float() * 60.0, rng.float() * 360.0)
  top: design.EdgeKind = each(:ridge, :wall)
  var corners = draw_wings(edit rng, 20_000, 8340) + [(8340, 9000, top), (0, 9000, :rake)]

  // The west wings are drawn the other way, so each corner takes the edge that led to it.
  west = draw_wings(edit rng, -12_000, 0)
  for at, (x, y, _) in reverse west {
    corners.push((x, y, if at == 0 { :eave } else { west[at - 1].2 }))
  }

  outline = corners.map(((across, up, edge)) => {
    (x, y) = samples.from_above(across, up, pitch, azimuth)
    design.Corner { x, y, edge }
  })

  panels = List.filled_by(8, at => {
    (x, y) = samples.from_above(600 + at * 1020, 7500, pitch, azimuth)
    design.Panel { ..panel_at("P{at}", 0, 0), x, y, tilt: pitch, azimuth }
  })

  given = Design {
    ..on_flat_roof(panels),
    faces: [design.Face { id: "S", pitch, azimuth, outline }],
  }

  expect summary(given, `"pathway": 900`).map(words => words.starts_with("pathway pass")) == [false]
}
