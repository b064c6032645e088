// Checks a layout against the town's fire access rules.
import json { Json }
import ./arrays { Array }
import ./clearances { Unit }
import ./coverage { Percent }
import ./gaps { Figure, Shape, Target }
import ./layout { Face, Layout, Obstruction, Panel }
import ./nearness
import ./obstructions
import ./pathways
import ./rules { Distance, Rules, Subject }

part specs/access

pub table Verdict | word: Str {
  passed          | "pass"
  failed          | "fail"
  unchecked       | "unchecked"
}

// Distances are in the rules' units.
pub data Check {
  face: Text,
  subject: Subject,
  verdict: Verdict,
  needs: Int,
  has: Int?,
  panel_ids: List<Text>,  // those that are too near, if it failed
  // those that may block a pathway, if that's why it's unchecked
  obstruction_ids: List<Text>? = none,
}

// The percentages are floats, so that they're printed without a final ".0".
pub data Report {
  units: Unit,
  covered_percent: F64,
  crowded: Bool,
  above: F64? = none,  // the limit that a crowded roof is past
  checks: List<Check>,
}

pub Verdict is Json {
  passed as "pass"
  failed as "fail"
}

pub Check is Json {
  subject as "check"
  verdict as "result"
}

pub Report is Json { skip above }

pub fn report(site: Layout, found: [Array], town: Rules) -> Report {
  proved require arrays.hold_each_once(found, site.panels.size)
  proved require every array in found { arrays.is_full_and_uniform(array, site.panels) }

  claim result.units == town.units and checks_all(result.checks, site, town, coverage.of(site))
  claim identical(result.covered_percent, F64(coverage.of(site)))

  covered = coverage.of(site)
  above = town.crowding(covered).map(crowded => F64(crowded.above))
  Report {
    units: town.units,
    covered_percent: F64(covered),
    crowded: above is not none,
    above,
    checks: check_faces(site, found, town, covered),
  }
}

fn check_faces(site: Layout, found: [Array], town: Rules, covered: Percent) -> List<Check> {
  proved require arrays.hold_each_once(found, site.panels.size)
  proved require every array in found { arrays.is_full_and_uniform(array, site.panels) }
  claim checks_all(result, site, town, covered)

  strays = obstructions.straying(site.faces)
  var checks = List<Check>()
  for at in 0..site.faces.size {
    invariant every made in checks {
      any done in 0..site.faces.size { is_owed(made, site, done, town, covered) }
    }

    invariant every done in 0..at { checks_face(checks, site, done, town, covered) }

    members = panels_on(site, found, at)
    if not members.is_empty() {
      checks.append(check_face(site, at, members, strays, town, covered))
    }
  }

  checks
}

// In their arrays' order, row by row.
fn panels_on(site: Layout, found: [Array], at: Size) -> List<Size> {
  proved require arrays.hold_each_once(found, site.panels.size)
  proved require every array in found { arrays.is_full_and_uniform(array, site.panels) }
  claim are_its_panels(result, site, at)

  found.filter(array => array.face == at).flat_map(array => array.members)
}

fn check_face(
  site: Layout,
  at: Size,
  members: [Size],
  strays: [Obstruction],
  town: Rules,
  covered: Percent,
) -> List<Check> {
  proved require at < site.faces.size, are_its_panels(members, site, at)
  proved require identical(strays, obstructions.straying(site.faces)[..])

  claim every made in result { is_owed(made, site, at, town, covered) }
  claim checks_face(result, site, at, town, covered)

  Subject.all.filter_map(subject => {
    check_one(site, at, members, strays, subject, try town.needs(subject, covered), town.units)
  })
}

fn check_one(
  site: Layout,
  at: Size,
  members: [Size],
  strays: [Obstruction],
  subject: Subject,
  needs: Distance,
  unit: Unit,
) -> Check? {
  proved require at < site.faces.size, are_its_panels(members, site, at)
  proved require identical(strays, obstructions.straying(site.faces)[..])

  claim if result is some(made) {
    made.subject == subject and made.needs == needs and is_true(made, site, at, unit)
  } else {
    not applies(site, at, subject)
  }

  if subject is :pathway { return check_pathway(site, at, members, strays, needs, unit) }

  face = site.faces[at]
  hazard = try hazard_on(face, subject, strays)
  has = hazard.distance(site.panels, members, unit)
  prove face_is_clear(site, at, subject, has * unit.micrometers)
  passed = Check { face: face.id, subject, verdict: :passed, needs, has, panel_ids: [] }
  if has >= needs {
    proof clear_by_less(site, at, subject, has * unit.micrometers, needs * unit.micrometers)
    return passed
  }

  panel_ids = hazard.too_near(site.panels, members, needs * unit.micrometers)
  Check { ..passed, verdict: :failed, panel_ids }
}

// One of a face's sides, and its panels' least distance to it.
data Side { lines: List<Shape>, has: Int }

fn check_pathway(
  site: Layout,
  at: Size,
  members: [Size],
  strays: [Obstruction],
  needs: Distance,
  unit: Unit,
) -> Check {
  proved require at < site.faces.size, are_its_panels(members, site, at)
  proved require identical(strays, obstructions.straying(site.faces)[..])

  claim result.subject is :pathway and result.needs == needs and is_true(result, site, at, unit)

  (face, needed) = (site.faces[at], needs * unit.micrometers)
  unchecked = Check {
    face: face.id,
    subject: :pathway,
    verdict: :unchecked,
    needs,
    has: none,
    panel_ids: [],
  }

  sides = measure_sides(site, at, members, unit)
  widest = sides.max_by(side => side.has) else return unchecked
  if widest.has < needs {
    hazard = Hazard { figures: sides.flat_map(side => as_figures(side.lines)) }
    panel_ids = hazard.too_near(site.panels, members, needed)
    return Check { ..unchecked, verdict: :failed, has: widest.has, panel_ids }
  }

  proof clear_by_less(site, at, :pathway, widest.has * unit.micrometers, needed)
  clear = sides.filter(side => side.has >= needs)
  counted = obstructions.counting_on(face, strays)
  open = clear.filter(side => {
    not counted.any(each => obstructions.may_block(each, side.lines, face.slope, needed))
  })

  if open.max_by(side => side.has) is some(best) {
    // This one side is clear of both the panels and the obstructions.
    prove sides.has(best) and best.has >= needs
    prove sides_on(site, at).has(best.lines)
    prove face_is_clear_of_lines(site, at, best.lines, best.has * unit.micrometers)
    prove face_is_clear_of_lines(site, at, best.lines, needed)

    return Check { ..unchecked, verdict: :passed, has: best.has }
  }

  blocking = counted.filter(each => {
    clear.any(side => obstructions.may_block(each, side.lines, face.slope, needed))
  })

  Check { ..unchecked, obstruction_ids: blocking.map(each => Text(each.id)) }
}

fn measure_sides(site: Layout, at: Size, members: [Size], unit: Unit) -> List<Side> {
  proved require at < site.faces.size, are_its_panels(members, site, at)

  claim result.map(side => side.lines) == sides_on(site, at)
  claim every side in result {
    face_is_clear_of_lines(site, at, side.lines, side.has * unit.micrometers)
  }

  face = site.faces[at]
  heights = members.map(member => Int(face.slope.locate(site.panels[member].center).y))
  highest = heights.max() else panic("the face has a panel")
  prove highest == highest_center(site, at)
  pathways.sides(face, highest).map(lines => {
    Side { lines, has: clearances.least_distance(site.panels, members, as_figures(lines), unit) }
  })
}

// What a rule keeps panels away from on one face. They have to be clear of all the figures, and
// outside all the outlines.
data Hazard { figures: List<Figure>, outlines: List<Target> = [] }

// For a setback. It's none if the face has nothing of the kind.
fn hazard_on(face: Face, subject: Subject, strays: [Obstruction]) -> Hazard? {
  claim if result is some(hazard) { stands_for(hazard, face, subject, strays) }

  if subject is :obstruction {
    counted = obstructions.counting_on(face, strays)
    if counted.is_empty() { return none }
    return Hazard {
      figures: counted.flat_map(each => each.outline.convex_parts()),
      outlines: counted
        .filter(each => each.outline is :straight(_))
        .map(each => Target(each.outline)),
    }
  }

  lines = face.lines_of(try subject.edge)
  if lines.is_empty() { none } else { Hazard { figures: lines } }
}

fn as_figures(lines: [Shape]) -> List<Figure> { lines.map(line => Figure.straight(line)) }

fn Hazard.surrounds(self, panel: Panel) -> Bool {
  middle = panel.middle()
  @outlines.any(outline => outline.encloses(middle))
}

fn Hazard.distance(self, panels: [Panel], members: [Size], unit: Unit) -> Int {
  claim every i in members {
    i < panels.size and nearness.is_clear_of_figures(panels[i], @figures, result * unit.micrometers)
  }

  least = clearances.least_distance(panels, members, @figures, unit)
  if members.any(at => @surrounds(panels[at])) { 0 } else { least }
}

fn Hazard.too_near(self, panels: [Panel], members: [Size], micrometers: Int) -> List<Text> {
  near = Set.of(nearness.too_near(panels, members, @figures, micrometers))
  members.filter(at => near.has(at) or @surrounds(panels[at])).map(at => panels[at].id)
}

proof fn clear_by_less(site: Layout, at: Int, subject: Subject, more: Int, less: Int) {
  require face_is_clear(site, at, subject, more), less <= more
  claim face_is_clear(site, at, subject, less)

  if subject is :pathway {
    prove every side in sides_on(site, at) {
      if face_is_clear_of_lines(site, at, side, more) {
        face_is_clear_of_lines(site, at, side, less)
      }
    }
  }
}
