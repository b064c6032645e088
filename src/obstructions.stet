// How near the panels come to a chimney, a vent or a skylight.
import ./gaps { Boxed, Figure, Shape, Slack, Target }
import ./geometry { Line, Point }
import ./layout { Face, Obstruction, Panel }
import ./nearness
import ./regions { Circle }
import ./slopes { Slope }

// The obstructions that reach past the face that lists them, in the design's order.
pub fn straying(faces: [Face]) -> List<Obstruction> {
  faces.flat_map(face => face.obstructions.filter(listed => listed.plan.reaches_past(face.plan)))
}

// The face's own obstructions, and then the strays that intrude on it, unless it has them already.
pub fn counting_on(face: Face, strays: [Obstruction]) -> List<Obstruction> {
  // None is lost.
  claim result.size >= face.obstructions.size
    and every i, own in face.obstructions { identical(result[i], own) }
  claim every stray in strays {
    if intrudes(stray, face) { result.map(each => identity(each)).has(identity(stray)) }
  }

  var counted = face.obstructions, known = Set.of(face.obstructions.map(own => identity(own)))
  for at, stray in strays {
    invariant every key in known { counted.map(each => identity(each)).has(key) }
    invariant every done in strays[..at] {
      if intrudes(done, face) { known.has(identity(done)) }
    }

    if not intrudes(stray, face) or known.has(identity(stray)) { continue }
    known.add(identity(stray))
    counted.push(layout.obstruction_on(face.slope, stray.id, stray.plan))
  }

  counted
}

// One with the face's very outline is that face, as when a dormer is listed on the roof around it.
fn intrudes(stray: Obstruction, face: Face) -> Bool {
  is_the_face = stray.plan is :outlined(region)
    and region.bounds == face.plan.bounds
    and as_drawn(region.corners) == as_drawn(face.plan.corners)
  not is_the_face and stray.plan.overlaps(face.plan)
}

type Drawing = outlined(corners: List<Point>, sides: List<Line>) | round(Circle)

fn identity(obstruction: Obstruction) -> (Text, Drawing) {
  match obstruction.plan {
    :outlined(region) => (obstruction.id, as_drawn(region.corners))
    :round(circle) => (obstruction.id, :round(circle))
  }
}

// An outline is the same whichever corner it starts at or repeats, and whichever way it runs.
fn as_drawn(outline: [Point]) -> Drawing {
  sides = geometry.lines(outline).filter(side => side.from != side.to).sorted()
  :outlined(Set.of(outline).keys().sorted(), sides)
}

// A gap is in micrometers, and is never more than the true one.
pub type Approach = under(panels: List<Size>) | clear(nearest: Size, gap: Int)

// The shape is no nearer than that to any side of the obstruction, or to a round one at all.
pub spec fn is_apart_from_obstruction(
  shape: [Point],
  obstruction: Obstruction,
  slack: Slack,
  micrometers: Int,
) -> Bool {
  match obstruction.outline {
    :straight(corners) => every at in 0..corners.size {
      gaps.are_apart(shape, gaps.side_of(corners, at), slack, micrometers)
    }
    :round(oval) => gaps.is_apart_from_oval(shape, oval, slack, micrometers)
  }
}

pub spec fn is_clear_of_obstruction(
  panel: Panel,
  obstruction: Obstruction,
  micrometers: Int,
) -> Bool {
  is_apart_from_obstruction(panel.footprint.shape, obstruction, panel.slack, micrometers)
}

// The line is that far from the obstruction, and is outside it.
pub spec fn stays_off(
  line: Shape,
  obstruction: Obstruction,
  slack: Slack,
  micrometers: Int,
) -> Bool {
  is_apart_from_obstruction(line, obstruction, slack, micrometers)
    and not (obstruction.outline is :straight(corners) and geometry.encloses(corners, line[0]))
}

// For each of these sides of a roof, whether the obstruction is less than `needed` micrometers from
// it, or covers it.
pub fn may_block(
  obstruction: Obstruction,
  sides: [List<Boxed>],
  roof: Slope,
  needed: Int,
) -> List<Bool> {
  claim result.size == sides.size and every at, side in sides {
    result[at]
      or every line in side { stays_off(line.shape, obstruction, roof.slack(roof), needed) }
  }

  targets = obstruction.outline.convex_parts().map(figure => Target(figure))
  (whole, slack) = (Target(obstruction.outline), roof.slack(roof))
  sides.map(side => side.any(line => {
    nearness.is_nearer_outline(line, whole, targets, slack, needed) or whole.encloses(line.shape[0])
  }))
}

// `members` are the positions of the panels on the face whose slope the obstruction is on.
pub fn approach(obstruction: Obstruction, panels: [Panel], members: [Size]) -> Approach {
  require members.size >= 1

  // That includes the panels that were never measured.
  claim if result is :clear(_, gap) {
    every at in members { is_clear_of_obstruction(panels[at], obstruction, gap) }
  }

  found = nearness.survey(panels, members, obstruction.outline)
  whole = Target(obstruction.outline)
  covering = found.near.filter(((at, gap)) => {
    nearness.is_overlap(gap) or whole.encloses(panels[at].middle())
  })

  if not covering.is_empty() { return :under(covering.map(((at, _)) => at)) }
  (nearest, _) = found.near.min_by(((_, gap)) => gap) else panic("a panel was measured")
  :clear(nearest, found.least)
}
