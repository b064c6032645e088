// What the claims mean by a true check.
part of access

// Every panel of the face is at least this far from what the subject names.
spec fn face_is_clear(site: Layout, at: Int, subject: Subject, micrometers: Int) -> Bool {
  0 <= at < site.faces.size and match subject {
    :pathway => any side in sides_on(site, at) {
      face_is_clear_of_lines(site, at, side, micrometers)
    }
    :obstruction => every each in obstructions_on(site, at) {
      every panel in site.panels {
        if panel.face == at {
          obstructions.is_clear_of_obstruction(panel, each, micrometers)
        }
      }
    }
    else => every edge in site.faces[at].edges {
      if edge.kind == subject.edge { face_is_clear_of_lines(site, at, [edge.line], micrometers) }
    }
  }
}

// One whole side is this far from every panel of the face, and every obstruction that counts there.
spec fn has_open_side(site: Layout, at: Int, micrometers: Int) -> Bool {
  0 <= at < site.faces.size and any side in sides_on(site, at) {
    roof = site.faces[at].slope
    face_is_clear_of_lines(site, at, side, micrometers)
      and every each in obstructions_on(site, at) {
        every line in side {
          obstructions.stays_off(line, each, roof.slack(roof), micrometers)
        }
      }
  }
}

spec fn face_is_clear_of_lines(site: Layout, at: Int, lines: [Shape], micrometers: Int) -> Bool {
  every panel in site.panels {
    if panel.face == at {
      every line in lines {
        gaps.are_apart(panel.footprint.shape, line, panel.slack, micrometers)
      }
    }
  }
}

spec fn sides_on(site: Layout, at: Int) -> [List<Shape>] {
  if not 0 <= at < site.faces.size { return [] }
  pathways.sides(site.faces[at], highest_center(site, at))
}

// How far up the face's slope the center of its highest panel is.
spec fn highest_center(site: Layout, at: Int) -> Int {
  if not 0 <= at < site.faces.size { return 0 }
  site.panels
      .filter(panel => panel.face == at)
      .map(panel => Int(site.faces[at].slope.locate(panel.center).y))
      .max()
    else 0
}

spec fn obstructions_on(site: Layout, at: Int) -> [Obstruction] {
  if not 0 <= at < site.faces.size { return [] }
  obstructions.counting_on(site.faces[at], obstructions.straying(site.faces))
}

// The face has panels, and something of the kind. Any face may be asked for a pathway.
spec fn applies(site: Layout, at: Int, subject: Subject) -> Bool {
  0 <= at < site.faces.size and site.panels.any(panel => panel.face == at) and match subject {
    :pathway => true
    :obstruction => obstructions_on(site, at).size > 0
    else => site.faces[at].edges.any(edge => edge.kind == subject.edge)
  }
}

// It passes just if it has what it needs, and then no panel is nearer than that. Only a pathway is
// unchecked: one with no side, or one that names obstructions and has a side that's clear of
// panels.
spec fn is_true(made: Check, site: Layout, at: Int, unit: Unit) -> Bool {
  0 <= at < site.faces.size
    and made.face == site.faces[at].id
    and (made.verdict is not :passed
      or face_is_clear(site, at, made.subject, made.needs * unit.micrometers))
    and ((made.subject, made.verdict) is not (:pathway, :passed)
      or has_open_side(site, at, made.needs * unit.micrometers))
    and if made.has is some(has) {
      face_is_clear(site, at, made.subject, has * unit.micrometers)
        and made.obstruction_ids is none
        and made.verdict == if has >= made.needs { Verdict.passed } else { Verdict.failed }
    } else {
      made.verdict is :unchecked
        and made.subject is :pathway
        and if made.obstruction_ids is some(ids) {
          ids.size >= 1 and face_is_clear(site, at, :pathway, made.needs * unit.micrometers)
        } else {
          sides_on(site, at).size == 0
        }
    }
}

// The check is true, and is about this rule.
spec fn answers(made: Check, scene: Scene, rule: Rule) -> Bool {
  made.subject == rule.subject
    and made.needs == rule.needs
    and is_true(made, scene.site, scene.at, rule.unit)
}

// It's one of the face's sides, and no panel is nearer to it than it says.
spec fn is_measured(side: Side, scene: Scene, unit: Unit) -> Bool {
  sides_on(scene.site, scene.at).has(side.lines)
    and face_is_clear_of_lines(scene.site, scene.at, side.lines, side.has * unit.micrometers)
}

spec fn is_owed(made: Check, site: Layout, at: Int, town: Rules, covered: Percent) -> Bool {
  is_true(made, site, at, town.units) and town.needs(made.subject, covered) == some(made.needs)
}

spec fn checks_face(checks: [Check], site: Layout, at: Int, town: Rules, covered: Percent) -> Bool {
  every subject in Subject.all {
    if applies(site, at, subject) and town.needs(subject, covered) is not none {
      any made in checks {
        made.subject == subject and is_owed(made, site, at, town, covered)
      }
    }
  }
}

// Each check is true of its face, and each rule is checked on every face that it applies to.
pub spec fn checks_all(checks: [Check], site: Layout, town: Rules, covered: Percent) -> Bool {
  (every made in checks {
    any at in 0..site.faces.size { is_owed(made, site, at, town, covered) }
  }) and every at in 0..site.faces.size { checks_face(checks, site, at, town, covered) }
}

// These are the positions of the face's panels.
spec fn are_its_panels(members: [Size], site: Layout, at: Int) -> Bool {
  (every i in members { i < site.panels.size and site.panels[i].face == at })
    and every i, panel in site.panels {
      if panel.face == at { members.has(i) }
    }
}

// The hazard has every line and oval that the setback's subject names.
spec fn stands_for(hazard: Hazard, face: Face, subject: Subject, strays: [Obstruction]) -> Bool {
  if subject is :obstruction {
    every each in obstructions.counting_on(face, strays) {
      match each.outline {
        :straight(corners) => every side in 0..corners.size {
          any figure in hazard.figures {
            figure is :straight(line) and line == gaps.side_of(corners, side)
          }
        }
        :round(_) => hazard.figures.has(each.outline)
      }
    }
  } else {
    every edge in face.edges {
      if edge.kind == subject.edge { hazard.figures.has(:straight(edge.line)) }
    }
  }
}
