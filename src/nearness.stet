// How near some panels come to some lines on their roof, without measuring every pair in full.
//
// `members` are the positions of the panels. Gaps are in micrometers, and never more than the true
// ones.
import ./gaps { Boxed, Shape }
import ./layout { Panel }

pub spec fn is_clear(panel: Panel, lines: [Shape], micrometers: Int) -> Bool {
  every line in lines {
    gaps.are_apart(panel.footprint, line, panel.slack, micrometers)
  }
}

// The least gap between a panel and a line.
pub fn least(panels: [Panel], members: [Size], lines: [Shape]) -> Int {
  require members.size >= 1, lines.size >= 1
  claim every at in members { is_clear(panels[at], lines, result) }

  // Starting with the panel that looks nearest rules out most of the others cheaply.
  boxed = lines.map(line => Boxed(line))
  rough = members.map(at => rough_gap(panels[at], boxed))
  likeliest = rough.find_min_by(gap => gap) else panic("there's a panel")
  var found = gap_up_to(panels[members[likeliest]], boxed, Int.max_value())
  for i, at in members {
    invariant is_clear(panels[members[likeliest]], lines, found)

    if i != likeliest and rough[i] < found { found = gap_up_to(panels[at], boxed, found) }

    prove is_clear(panels[at], lines, found) by {
      if rough[i] >= found { clear_by_less(panels[at], lines, rough[i], found) }
    }
  }

  found
}

// The panels that are less than `needed` from a line, in the order that they were given.
pub fn too_near(panels: [Panel], members: [Size], lines: [Shape], needed: Int) -> List<Size> {
  claim every at in members { result.has(at) or is_clear(panels[at], lines, needed) }

  boxed = lines.map(line => Boxed(line))
  members.filter(at => {
    footprint = Boxed(panels[at].footprint)
    boxed.any(line => footprint.gap_to(line, panels[at].slack, needed) < needed)
  })
}

fn rough_gap(panel: Panel, lines: [Boxed]) -> Int {
  claim is_clear(panel, lines.map(line => line.shape), result)

  footprint = Boxed(panel.footprint)
  var found = Int.max_value()
  for line in lines {
    found = min(found, footprint.rough_gap_to(line, panel.slack))
  }

  found
}

fn gap_up_to(panel: Panel, lines: [Boxed], limit: Int) -> Int {
  claim result <= limit and is_clear(panel, lines.map(line => line.shape), result)

  footprint = Boxed(panel.footprint)
  var found = limit
  for line in lines {
    found = min(found, footprint.gap_to(line, panel.slack, found))
  }

  found
}

pub proof fn clear_by_less(panel: Panel, lines: [Shape], more: Int, less: Int) {
  require is_clear(panel, lines, more), less <= more or less <= 0
  claim is_clear(panel, lines, less)
}
