// Checks a layout against the town's fire access rules.
import json { Json }
import ./arrays { Array }
import ./clearances { Unit }
import ./coverage
import ./layout { Layout }
import ./nearness
import ./rules { Distance, Rules, Subject }

pub table Verdict | word: Str {
  passed          | "pass"
  failed          | "fail"
}

// Distances are in the rules' units.
pub data Check {
  face: Text,
  subject: Subject,
  verdict: Verdict,
  needs: Int,
  has: Int,
  panel_ids: List<Text>,  // those that are too near, if it failed
}

// The percentages are floats, so that they're printed without a final ".0".
pub data Report {
  units: Unit,
  covered_percent: F64,
  crowded: Bool,
  above: F64? = none,  // the limit that a crowded roof is past
  checks: List<Check>,
}

pub Verdict is Json {
  passed as "pass"
  failed as "fail"
}

pub Check is Json {
  subject as "check"
  verdict as "result"
}

pub Report is Json { skip above }

pub fn Report.failures(self) -> List<Check> { @checks.filter(each => each.verdict is :failed) }

pub fn report(site: Layout, found: [Array], town: Rules) -> Report {
  covered = coverage.of(site)
  above = town.crowding(covered).map(crowded => F64(crowded.above))
  var checks = List<Check>()
  for face in 0..site.faces.size {
    members = found.filter(array => array.face == face).flat_map(array => array.members)
    if members.is_empty() { continue }
    checks.append(Subject.all.filter_map(subject => {
      check_face(site, face, members, subject, try town.needs(subject, covered), town.units)
    }))
  }

  Report {
    units: town.units,
    covered_percent: F64(covered),
    crowded: above is not none,
    above,
    checks,
  }
}

// It's none if the face has nothing of the kind.
fn check_face(
  site: Layout,
  face: Size,
  members: [Size],
  subject: Subject,
  needs: Distance,
  unit: Unit,
) -> Check? {
  lines = site.faces[face].edges.filter(edge => edge.kind == subject.edge).map(edge => edge.line)
  if lines.is_empty() { return none }
  has = unit.round_down(nearness.least(site.panels, members, lines))
  passed = Check { face: site.faces[face].id, subject, verdict: :passed, needs, has, panel_ids: [] }
  if has >= needs { return passed }

  near = nearness.too_near(site.panels, members, lines, needs * unit.micrometers)
  Check { ..passed, verdict: :failed, panel_ids: near.map(at => site.panels[at].id) }
}
