// How near some panels come to some figures on their roof, without measuring every pair in full.
// The figures are convex, unless it says otherwise.
//
// `members` are the positions of the panels. Gaps are in micrometers, and never more than the true
// ones.
import ./gaps { Boxed, Figure, Slack, Target }
import ./layout { Panel }

part proofs/nearness

// The lowest gap that only counts as touching. An overlap of under 1 mm is taken for rounding in
// the export.
const deepest_touch = -999

pub fn is_overlap(gap: Int) -> Bool { gap < deepest_touch }

pub spec fn is_clear_of_figures(panel: Panel, figures: [Figure], micrometers: Int) -> Bool {
  every figure in figures {
    gaps.is_apart_from_figure(panel.footprint.shape, figure, panel.slack, micrometers)
  }
}

// The least gap between a panel and a figure.
pub fn least(panels: [Panel], members: [Size], figures: [Figure]) -> Int {
  require members.size >= 1, figures.size >= 1
  claim every at in members { is_clear_of_figures(panels[at], figures, result) }

  targets = figures.map(figure => Target(figure))
  search(panels, members, targets, boxes: targets, spare: gaps.allowance).least
}

pub data Survey {
  least: Int,

  // The panels that may be nearest, may overlap or may be inside, in the order that they were
  // given. Each has its gap, though one that's neither an overlap nor the least may be understated.
  near: List<(Size, Int)>,
}

// How near the panels come to one outline or oval, which needn't be convex.
pub fn survey(panels: [Panel], members: [Size], outline: Figure) -> Survey {
  require members.size >= 1
  claim every at in members {
    at < panels.size
      and (is_clear_of_figures(panels[at], outline.convex_parts(), result.least)
        or is_clear_of_figures(panels[at], [outline], result.least))
  }

  // Panels around a vent may be equally near it but for a micrometer of rounding. Then `spare`
  // decides which of them is the nearest, so changing it would change the array that's named.
  parts = outline.convex_parts().map(figure => Target(figure))
  search(panels, members, parts, boxes: [Target(outline)], spare: 0)
}

// The boxes are around the targets. The panel that's nearest to a box is measured first, which
// rules out most of the others cheaply: those whose gap to the boxes is wider than its own, and
// `spare` more.
fn search(
  panels: [Panel],
  members: [Size],
  targets: [Target],
  boxes: [Target],
  spare: Size,
) -> Survey {
  require members.size >= 1
  claim every at in members {
    at < panels.size and is_clear_of_either(panels[at], targets, boxes, result.least)
  }

  rough = members.map(at => box_gap(panels[at], boxes))
  likeliest = rough.find_min_by(gap => gap) else panic("there's a panel")
  first = gap_up_to(panels[members[likeliest]], targets, Int.max_value())
  reach = max(max(first, rough[likeliest]), 0) + spare

  var found = first, near = List<(Size, Int)>()
  for i, at in members {
    invariant found <= first
    invariant every done in members[..i] { is_clear_of_either(panels[done], targets, boxes, found) }

    // Each nearer panel rules out more of the rest.
    farthest = max(found, 0)
    if rough[i] <= min(reach, farthest + gaps.allowance) {
      gap = if i == likeliest { first } else { gap_up_to(panels[at], targets, farthest + 1) }
      near.push((at, gap))
      found = min(found, gap)
      prove is_clear_of_targets(panels[at], targets, gap)
      prove is_clear_of_targets(panels[at], targets, found)
    } else {
      prove is_clear_of_targets(panels[at], boxes, found)
    }
  }

  Survey { least: found, near }
}

// The panels that are less than `needed` from a figure, in the order that they were given.
pub fn too_near(panels: [Panel], members: [Size], figures: [Figure], needed: Int) -> List<Size> {
  claim every at in members {
    result.has(at) or is_clear_of_figures(panels[at], figures, needed)
  }

  targets = figures.map(figure => Target(figure))
  members.filter(at => is_nearer(panels[at].footprint, panels[at].slack, targets, needed))
}

// The panels whose gap to a figure is an overlap, in the order that they were given.
pub fn overlapping(panels: [Panel], members: [Size], figures: [Figure]) -> List<Size> {
  too_near(panels, members, figures, deepest_touch)
}

// Whether the line is less than `needed` from the convex parts of an outline or an oval. The box
// around the whole rules out most lines cheaply.
pub fn is_nearer_outline(
  line: Boxed,
  whole: Target,
  parts: [Target],
  slack: Slack,
  needed: Int,
) -> Bool {
  claim result
    or gaps.is_apart_from_figure(line.shape, whole.figure, slack, needed)
    or every part in parts {
      gaps.is_apart_from_figure(line.shape, part.figure, slack, needed)
    }

  line.box_gap_to(whole, slack) - gaps.allowance < needed and is_nearer(line, slack, parts, needed)
}

fn is_nearer(boxed: Boxed, slack: Slack, targets: [Target], needed: Int) -> Bool {
  claim result or every target in targets {
    gaps.is_apart_from_figure(boxed.shape, target.figure, slack, needed)
  }

  for target in targets {
    if boxed.gap_to(target, slack, needed) < needed { return true }
  }

  false
}

fn box_gap(panel: Panel, targets: [Target]) -> Int {
  claim is_clear_of_targets(panel, targets, result)

  var found = Int.max_value()
  for at, target in targets {
    gap = panel.footprint.box_gap_to(target, panel.slack)
    proof clear_of_one_more(panel, targets, at, found, gap)
    found = min(found, gap)
  }

  found
}

// The panel's least gap to a target, or `limit` if that's less.
fn gap_up_to(panel: Panel, targets: [Target], limit: Int) -> Int {
  claim result <= limit and is_clear_of_targets(panel, targets, result)

  // Taken in order, each side of a long wall would be nearer than the last, and be measured in
  // full.
  likeliest =
    targets.find_min_by(target => panel.footprint.box_gap_to(target, panel.slack)) else return limit
  first = panel.footprint.gap_to(targets[likeliest], panel.slack, limit)
  var found = min(limit, first)
  for at, target in targets {
    gap = if at == likeliest { first } else { panel.footprint.gap_to(target, panel.slack, found) }
    proof clear_of_one_more(panel, targets, at, found, gap)
    found = min(found, gap)
  }

  found
}
