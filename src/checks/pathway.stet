// A pathway needs one whole side of a face that's clear of its panels, and that nothing may block.
part of access

// One of a face's sides, and its panels' least distance to it.
data Side { lines: List<Shape>, has: Int }

fn check_pathway(scene: Scene, rule: Rule) -> Check {
  proved require rule.subject is :pathway
  claim answers(result, scene, rule)

  sides = measure_sides(scene, rule.unit)
  widest = sides.max_by(side => side.has) else return unchecked(scene, rule, none)
  if widest.has >= rule.needs {
    return check_clear_sides(scene, rule, sides.filter(side => side.has >= rule.needs))
  }

  lines = sides.flat_map(side => as_figures(side.lines))
  too_near = nearness.too_near(scene.site.panels, scene.members, lines, rule.micrometers())
  failed(scene, rule, widest.has, too_near)
}

fn measure_sides(scene: Scene, unit: Unit) -> List<Side> {
  claim result.map(side => side.lines) == sides_on(scene.site, scene.at)
  claim every side in result { is_measured(side, scene, unit) }

  (face, panels) = (scene.face(), scene.site.panels)
  heights = scene.members.map(at => Int(face.slope.locate(panels[at].center).y))
  highest = heights.max() else panic("the face has a panel")
  prove highest == highest_center(scene.site, scene.at)
  pathways.sides(face, highest).map(lines => {
    Side { lines, has: clearances.least_distance(panels, scene.members, as_figures(lines), unit) }
  })
}

fn as_figures(lines: [Shape]) -> List<Figure> { lines.map(line => Figure.straight(line)) }

// The panels leave these sides clear, so it's up to the obstructions.
fn check_clear_sides(scene: Scene, rule: Rule, clear: [Side]) -> Check {
  proved require rule.subject is :pathway, clear.size >= 1
  proved require every side in clear {
    is_measured(side, scene, rule.unit) and side.has >= rule.needs
  }

  claim answers(result, scene, rule)

  proof sides_meet_rule(scene, rule, clear)
  counted = obstructions.counting_on(scene.face(), scene.strays)
  boxed = clear.map(side => side.lines.map(line => Boxed(line)))
  blocks =
    counted.map(each => obstructions.may_block(each, boxed, scene.face().slope, rule.micrometers()))

  open = lists.positions(clear.size).filter(side => not blocks.any(blocked => blocked[side]))
  if open.max_by(side => clear[side].has) is some(best) {
    prove every at in 0..counted.size { not blocks[at][best] }
    proof side_is_open(scene, rule, clear[best], boxed[best], counted)
    return passed(scene, rule, clear[best].has)
  }

  blocking = lists.positions(counted.size).filter(at => blocks[at].has(true))
  unchecked(scene, rule, blocking.map(at => Text(counted[at].id)))
}
