// A setback keeps a face's panels away from one kind of edge, or from its obstructions.
part of access

// It's none if the face has nothing of the kind.
fn check_setback(scene: Scene, rule: Rule) -> Check? {
  proved require rule.subject is not :pathway
  claim if result is some(made) {
    answers(made, scene, rule)
  } else {
    not applies(scene.site, scene.at, rule.subject)
  }

  hazard = try hazard_on(scene.face(), rule.subject, scene.strays)
  has = hazard.distance(scene.site.panels, scene.members, rule.unit)
  prove face_is_clear(scene.site, scene.at, rule.subject, has * rule.unit.micrometers)
  if has >= rule.needs {
    proof setback_is_met(
      scene.site,
      scene.at,
      rule.subject,
      has * rule.unit.micrometers,
      rule.micrometers(),
    )
    return passed(scene, rule, has)
  }

  failed(scene, rule, has, hazard.too_near(scene.site.panels, scene.members, rule.micrometers()))
}

// What a setback keeps panels away from on one face. They have to be clear of all the figures, and
// outside all the outlines.
data Hazard { figures: List<Figure>, outlines: List<Target> = [] }

fn hazard_on(face: Face, subject: Subject, strays: [Obstruction]) -> Hazard? {
  claim if result is some(hazard) { stands_for(hazard, face, subject, strays) }

  if subject is :obstruction {
    counted = obstructions.counting_on(face, strays)
    if counted.is_empty() { return none }
    return Hazard {
      figures: counted.flat_map(each => each.outline.convex_parts()),
      outlines: counted
        .filter(each => each.outline is :straight(_))
        .map(each => Target(each.outline)),
    }
  }

  lines = face.lines_of(try subject.edge)
  if lines.is_empty() { none } else { Hazard { figures: lines } }
}

fn Hazard.surrounds(self, panel: Panel) -> Bool {
  middle = panel.middle()
  @outlines.any(outline => outline.encloses(middle))
}

fn Hazard.distance(self, panels: [Panel], members: [Size], unit: Unit) -> Int {
  claim every i in members {
    i < panels.size and nearness.is_clear_of_figures(panels[i], @figures, result * unit.micrometers)
  }

  least = clearances.least_distance(panels, members, @figures, unit)
  if members.any(at => @surrounds(panels[at])) { 0 } else { least }
}

fn Hazard.too_near(self, panels: [Panel], members: [Size], micrometers: Int) -> List<Size> {
  near = Set.of(nearness.too_near(panels, members, @figures, micrometers))
  members.filter(at => near.has(at) or @surrounds(panels[at]))
}
