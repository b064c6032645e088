// Shows that a face which has at least what a rule needs is clear by that much too.
part of access

proof fn setback_is_met(site: Layout, at: Int, subject: Subject, has: Int, needs: Int) {
  require subject is not :pathway, face_is_clear(site, at, subject, has), has >= needs
  claim face_is_clear(site, at, subject, needs)
}

proof fn pathway_is_met(site: Layout, at: Int, side: [Shape], has: Int, needs: Int) {
  require face_is_clear_of_lines(site, at, side, has), has >= needs
  claim face_is_clear_of_lines(site, at, side, needs)
}

proof fn sides_meet_rule(scene: Scene, rule: Rule, clear: [Side]) {
  require clear.size >= 1
  require every side in clear {
    is_measured(side, scene, rule.unit) and side.has >= rule.needs
  }

  claim every side in clear {
    face_is_clear_of_lines(scene.site, scene.at, side.lines, rule.micrometers())
  }

  claim face_is_clear(scene.site, scene.at, :pathway, rule.micrometers())

  prove every side in clear {
    face_is_clear_of_lines(scene.site, scene.at, side.lines, rule.micrometers())
  } by {
    pathway_is_met(
      scene.site,
      scene.at,
      side.lines,
      side.has * rule.unit.micrometers,
      rule.micrometers(),
    )
  }
}

proof fn side_is_open(
  scene: Scene,
  rule: Rule,
  side: Side,
  boxed: [Boxed],
  counted: [Obstruction],
) {
  spec roof = scene.face().slope

  require is_measured(side, scene, rule.unit), boxed.map(line => line.shape) == side.lines
  require face_is_clear_of_lines(scene.site, scene.at, side.lines, rule.micrometers())
  require identical(counted, obstructions_on(scene.site, scene.at))
  require every at in 0..counted.size {
    every line in boxed {
      obstructions.stays_off(line.shape, counted[at], roof.slack(roof), rule.micrometers())
    }
  }

  claim has_open_side(scene.site, scene.at, rule.micrometers())
}
