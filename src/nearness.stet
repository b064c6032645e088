// How near some panels come to some convex figures on their roof, without measuring every pair in
// full.
//
// `members` are the positions of the panels. Gaps are in micrometers, and never more than the true
// ones.
import ./gaps { Boxed, Figure, Shape, Slack, Target }
import ./layout { Panel }

// The lowest gap that only counts as touching. An overlap of under 1 mm is taken for rounding in
// the export.
const deepest_touch = -999

pub fn is_overlap(gap: Int) -> Bool { gap < deepest_touch }

pub spec fn is_clear_of_figures(panel: Panel, figures: [Figure], micrometers: Int) -> Bool {
  every figure in figures {
    gaps.is_apart_from_figure(panel.footprint, figure, panel.slack, micrometers)
  }
}

// The least gap between a panel and a figure.
pub fn least(panels: [Panel], members: [Size], figures: [Figure]) -> Int {
  require members.size >= 1, figures.size >= 1
  claim every at in members { is_clear_of_figures(panels[at], figures, result) }

  // Starting with the panel that looks nearest rules out most of the others cheaply.
  targets = figures.map(figure => Target(figure))
  rough = members.map(at => rough_gap(panels[at], targets))
  likeliest = rough.find_min_by(gap => gap) else panic("there's a panel")
  var found = gap_up_to(panels[members[likeliest]], targets, Int.max_value())
  for i, at in members {
    invariant is_clear_of_figures(panels[members[likeliest]], figures, found)

    if i != likeliest and rough[i] < found { found = gap_up_to(panels[at], targets, found) }

    prove is_clear_of_figures(panels[at], figures, found) by {
      if rough[i] >= found { clear_by_less(panels[at], figures, rough[i], found) }
    }
  }

  found
}

// The panels that are less than `needed` from a figure, in the order that they were given.
pub fn too_near(panels: [Panel], members: [Size], figures: [Figure], needed: Int) -> List<Size> {
  claim every at in members {
    result.has(at) or is_clear_of_figures(panels[at], figures, needed)
  }

  targets = figures.map(figure => Target(figure))
  members.filter(at => is_nearer(panels[at].footprint, panels[at].slack, targets, needed))
}

// The panels whose gap to a figure is an overlap, in the order that they were given.
pub fn overlapping(panels: [Panel], members: [Size], figures: [Figure]) -> List<Size> {
  too_near(panels, members, figures, deepest_touch)
}

pub fn is_nearer(shape: Shape, slack: Slack, targets: [Target], needed: Int) -> Bool {
  claim result or every target in targets {
    gaps.is_apart_from_figure(shape, target.figure, slack, needed)
  }

  boxed = Boxed(shape)
  for target in targets {
    if boxed.gap_to(target, slack, needed) < needed { return true }
  }

  false
}

fn rough_gap(panel: Panel, targets: [Target]) -> Int {
  claim is_clear_of_figures(panel, targets.map(target => target.figure), result)

  footprint = Boxed(panel.footprint)
  var found = Int.max_value()
  for target in targets {
    found = min(found, footprint.rough_gap_to(target, panel.slack))
  }

  found
}

// The panel's least gap to a target, or `limit` if that's less.
pub fn gap_up_to(panel: Panel, targets: [Target], limit: Int) -> Int {
  claim result <= limit and is_clear_of_figures(panel, targets.map(target => target.figure), result)

  // Taken in order, each side of a long wall would be nearer than the last, and be measured in
  // full.
  footprint = Boxed(panel.footprint)
  likeliest =
    targets.find_min_by(target => footprint.rough_gap_to(target, panel.slack)) else return limit
  var found = min(limit, footprint.gap_to(targets[likeliest], panel.slack, limit))
  for at, target in targets {
    invariant gaps.is_apart_from_figure(
      panel.footprint,
      targets[likeliest].figure,
      panel.slack,
      found,
    )
    invariant every done in targets[..at] {
      gaps.is_apart_from_figure(panel.footprint, done.figure, panel.slack, found)
    }

    if at != likeliest {
      found = min(found, footprint.gap_to(target, panel.slack, found))
    }
  }

  found
}

pub proof fn clear_by_less(panel: Panel, figures: [Figure], more: Int, less: Int) {
  require is_clear_of_figures(panel, figures, more), less <= more or less <= 0
  claim is_clear_of_figures(panel, figures, less)
}
