// Checks a layout against the town's fire access rules.
import json { Json }
import ./arrays { Array }
import ./clearances { Unit }
import ./coverage { Percent }
import ./gaps { Boxed, Figure, Shape, Target }
import ./layout { Face, Layout, Obstruction, Panel }
import ./lists
import ./nearness
import ./obstructions
import ./pathways
import ./rules { Distance, Rules, Subject }

part checks/setback, checks/pathway, specs/access, proofs/access

pub table Verdict | word: Str {
  passed          | "pass"
  failed          | "fail"
  unchecked       | "unchecked"
}

// Distances are in the rules' units.
pub data Check {
  face: Text,
  subject: Subject,
  verdict: Verdict,
  needs: Int,
  has: Int?,
  panel_ids: List<Text>,  // those that are too near, if it failed
  // those that may block a pathway, if that's why it's unchecked
  obstruction_ids: List<Text>? = none,
}

// The percentages are floats, so that they're printed without a final ".0".
pub data Report {
  units: Unit,
  covered_percent: F64,
  crowded: Bool,
  above: F64? = none,  // the limit that a crowded roof is past
  checks: List<Check>,
}

pub Verdict is Json {
  passed as "pass"
  failed as "fail"
}

pub Check is Json {
  subject as "check"
  verdict as "result"
}

pub Report is Json { skip above }

pub fn report(site: Layout, found: [Array], town: Rules) -> Report {
  proved require arrays.hold_each_once(found, site.panels.size)
  proved require every array in found { arrays.is_full_and_uniform(array, site.panels) }

  claim result.units == town.units and checks_all(result.checks, site, town, coverage.of(site))
  claim identical(result.covered_percent, F64(coverage.of(site)))

  covered = coverage.of(site)
  above = town.crowding(covered).map(crowded => F64(crowded.above))
  Report {
    units: town.units,
    covered_percent: F64(covered),
    crowded: above is not none,
    above,
    checks: check_faces(site, found, town, covered),
  }
}

fn check_faces(site: Layout, found: [Array], town: Rules, covered: Percent) -> List<Check> {
  proved require arrays.hold_each_once(found, site.panels.size)
  proved require every array in found { arrays.is_full_and_uniform(array, site.panels) }
  claim checks_all(result, site, town, covered)

  strays = obstructions.straying(site.faces)
  var checks = List<Check>()
  for at in 0..site.faces.size {
    // The checks so far are true, and none is missing for the faces that are done.
    invariant every made in checks {
      any done in 0..site.faces.size { is_owed(made, site, done, town, covered) }
    }

    invariant every done in 0..at { checks_face(checks, site, done, town, covered) }

    members = panels_on(site, found, at)
    if not members.is_empty() {
      checks.append(check_face(Scene { site, at, members, strays }, town, covered))
    }
  }

  checks
}

// In their arrays' order, row by row.
fn panels_on(site: Layout, found: [Array], at: Size) -> List<Size> {
  proved require arrays.hold_each_once(found, site.panels.size)
  proved require every array in found { arrays.is_full_and_uniform(array, site.panels) }
  claim are_its_panels(result, site, at)

  found.filter(array => array.face == at).flat_map(array => array.members)
}

// One face of a layout, with all that its checks look at.
type Scene {
  site: read Layout,
  at: Size,
  members: [Size],        // its panels, in the order that a failure names them
  strays: [Obstruction],  // those of any face that may count on this one
}
  claim @at < @site.faces.size and are_its_panels(@members, @site, @at)
  claim identical(@strays, obstructions.straying(@site.faces)[..])

fn Scene.face(self) -> read Face { @site.faces[@at] }

// One of the town's rules, as it applies to a roof with this coverage.
data Rule { subject: Subject, needs: Distance, unit: Unit }

fn Rule.micrometers(self) -> Int { @needs * @unit.micrometers }

fn check_face(scene: Scene, town: Rules, covered: Percent) -> List<Check> {
  claim every made in result { is_owed(made, scene.site, scene.at, town, covered) }
  claim checks_face(result, scene.site, scene.at, town, covered)

  Subject.all.filter_map(subject => {
    rule = Rule { subject, needs: try town.needs(subject, covered), unit: town.units }
    if subject is :pathway { check_pathway(scene, rule) } else { check_setback(scene, rule) }
  })
}

fn passed(scene: Scene, rule: Rule, has: Int) -> Check {
  Check {
    face: scene.face().id,
    subject: rule.subject,
    verdict: :passed,
    needs: rule.needs,
    has,
    panel_ids: [],
  }
}

fn failed(scene: Scene, rule: Rule, has: Int, too_near: [Size]) -> Check {
  Check {
    face: scene.face().id,
    subject: rule.subject,
    verdict: :failed,
    needs: rule.needs,
    has,
    panel_ids: too_near.map(at => scene.site.panels[at].id),
  }
}

fn unchecked(scene: Scene, rule: Rule, take obstruction_ids: List<Text>?) -> Check {
  Check {
    face: scene.face().id,
    subject: rule.subject,
    verdict: :unchecked,
    needs: rule.needs,
    has: none,
    panel_ids: [],
    obstruction_ids,
  }
}
