// What the search keeps true as it goes.
part of nearness

spec fn is_clear_of_targets(panel: Panel, targets: [Target], micrometers: Int) -> Bool {
  every target in targets {
    gaps.is_apart_from_figure(panel.footprint.shape, target.figure, panel.slack, micrometers)
  }
}

spec fn is_clear_of_either(
  panel: Panel,
  targets: [Target],
  boxes: [Target],
  micrometers: Int,
) -> Bool {
  is_clear_of_targets(panel, targets, micrometers) or is_clear_of_targets(panel, boxes, micrometers)
}

pub proof fn clear_by_less(panel: Panel, figures: [Figure], more: Int, less: Int) {
  require is_clear_of_figures(panel, figures, more), less <= more or less <= 0
  claim is_clear_of_figures(panel, figures, less)
}

proof fn clear_of_one_more(panel: Panel, targets: [Target], at: Int, found: Int, gap: Int) {
  require 0 <= at < targets.size, is_clear_of_targets(panel, targets[..at], found)
  require gaps.is_apart_from_figure(panel.footprint.shape, targets[at].figure, panel.slack, gap)
  claim is_clear_of_targets(panel, targets[..at + 1], min(found, gap))
}
