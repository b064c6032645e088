// How near the panels come to a chimney, a vent or a skylight.
import ./clearances
import ./gaps
import ./geometry
import ./layout { Obstruction, Panel }

// A gap is in micrometers, and is never more than the true one.
pub type Approach = under(panels: List<Size>) | clear(nearest: Size, gap: Int)

// `members` are the positions of the panels on the obstruction's face.
pub fn approach(obstruction: Obstruction, panels: [Panel], members: [Size]) -> Approach {
  require members.size >= 1

  // The boxes around the shapes rule out most panels cheaply.
  rough = members.map(at => {
    (at, gaps.between_boxes(panels[at].footprint, obstruction.outline, panels[at].slack))
  })

  (likeliest, its_rough_gap) = smallest(rough)
  limit = max(max(gap_to(obstruction, panels[likeliest]), its_rough_gap), 0)
  measured =
    rough.filter(((_, gap)) => gap <= limit).map(((at, _)) => (at, gap_to(obstruction, panels[at])))

  // A panel that's wholly inside the obstruction crosses none of its sides.
  covering = measured.filter(((at, gap)) => {
    clearances.is_overlap(gap) or geometry.encloses(obstruction.plan, panels[at].center)
  })

  if not covering.is_empty() { return :under(covering.map(((at, _)) => at)) }
  (nearest, gap) = smallest(measured)
  :clear(nearest, gap)
}

fn smallest(measured: [(Size, Int)]) -> (Size, Int) {
  measured.min_by(((_, gap)) => gap) else panic("there's a panel to measure")
}

// An obstruction needn't be convex, so this goes side by side.
fn gap_to(obstruction: Obstruction, panel: Panel) -> Int {
  gaps.sides(obstruction.outline)
      .map(side => gaps.between(panel.footprint, side, panel.slack))
      .min()
    else panic("an outline has sides")
}
