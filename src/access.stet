// Checks a layout against the town's fire access rules.
import json { Json }
import ./arrays { Array }
import ./clearances { Unit }
import ./coverage
import ./gaps { Shape }
import ./layout { Face, Layout, Obstruction, Panel }
import ./nearness
import ./obstructions
import ./pathways
import ./regions { Region }
import ./rules { Distance, Rules, Subject }

pub table Verdict | word: Str {
  passed          | "pass"
  failed          | "fail"
  unchecked       | "unchecked"
}

// Distances are in the rules' units.
pub data Check {
  face: Text,
  subject: Subject,
  verdict: Verdict,
  needs: Int,
  has: Int?,
  panel_ids: List<Text>,  // those that are too near, if it failed
}

// The percentages are floats, so that they're printed without a final ".0".
pub data Report {
  units: Unit,
  covered_percent: F64,
  crowded: Bool,
  above: F64? = none,  // the limit that a crowded roof is past
  checks: List<Check>,
}

pub Verdict is Json {
  passed as "pass"
  failed as "fail"
}

pub Check is Json {
  subject as "check"
  verdict as "result"
}

pub Report is Json { skip above }

pub fn Report.failures(self) -> List<Check> { @checks.filter(each => each.verdict is :failed) }

pub fn report(site: Layout, found: [Array], town: Rules) -> Report {
  covered = coverage.of(site)
  above = town.crowding(covered).map(crowded => F64(crowded.above))
  strays = obstructions.straying(site.faces)
  var checks = List<Check>()
  for at, face in site.faces {
    members = found.filter(array => array.face == at).flat_map(array => array.members)
    if members.is_empty() { continue }
    checks.append(Subject.all.filter_map(subject => {
      needs = try town.needs(subject, covered)
      hazard = try hazard_on(face, subject, strays)
      (verdict, has, panel_ids) = hazard.judge(site.panels, members, needs, town.units)
      Check { face: face.id, subject, verdict, needs, has, panel_ids }
    }))
  }

  Report {
    units: town.units,
    covered_percent: F64(covered),
    crowded: above is not none,
    above,
    checks,
  }
}

// What a rule keeps panels away from on one face. They have to be clear of all the lines in any one
// of the choices, and outside all the outlines. Only a pathway has several choices, or none.
data Hazard { choices: List<List<Shape>>, outlines: List<Region> = [] }

// It's none if the face has nothing of the kind.
fn hazard_on(face: Face, subject: Subject, strays: [Obstruction]) -> Hazard? {
  if subject is :pathway { return Hazard { choices: pathways.sides(face) } }
  if subject is :obstruction {
    counted = obstructions.counting_on(face, strays)
    if counted.is_empty() { return none }
    return Hazard {
      choices: [counted.flat_map(each => gaps.sides(each.outline))],
      outlines: counted.map(each => each.plan),
    }
  }

  lines = face.edges.filter(edge => edge.kind == subject.edge).map(edge => edge.line)
  if lines.is_empty() { none } else { Hazard { choices: [lines] } }
}

// A panel that's wholly inside an obstruction is near none of its sides.
fn Hazard.surrounds(self, panel: Panel) -> Bool {
  @outlines.any(plan => plan.bounds.holds(panel.center) and plan.encloses(panel.center))
}

fn Hazard.distance(self, panels: [Panel], members: [Size], unit: Unit) -> Int? {
  if members.any(at => @surrounds(panels[at])) { return 0 }
  @choices.map(lines => unit.round_down(nearness.least(panels, members, lines))).max()
}

fn Hazard.too_near(self, panels: [Panel], members: [Size], micrometers: Int) -> List<Text> {
  all_lines = @choices.flat_map(lines => lines)
  near = Set.of(nearness.too_near(panels, members, all_lines, micrometers))
  members.filter(at => near.has(at) or @surrounds(panels[at])).map(at => panels[at].id)
}

// Gives the verdict, the distance that the panels have, and those that are too near.
fn Hazard.judge(
  self,
  panels: [Panel],
  members: [Size],
  needs: Distance,
  unit: Unit,
) -> (Verdict, Int?, List<Text>) {
  has = @distance(panels, members, unit) else return (:unchecked, none, [])
  if has >= needs { return (:passed, has, []) }
  (:failed, has, @too_near(panels, members, needs * unit.micrometers))
}
