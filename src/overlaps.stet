// Refuses a design with two panels in one place, as when a row was pasted twice. Its permit would
// list watts that can't be built.
import ./design { Refusal }
import ./gaps
import ./layout { Layout, Panel }
import ./nearby { Nearby }

// An overlap of up to `tolerance` micrometers is taken for a small offset.
pub fn refuse_any(site: Layout, tolerance: Int) {
  for _, panels in site.panels.group_by(panel => panel.face) {
    reach = panels.map(panel => span(site, panel)).max() else panic("a group isn't empty")
    near = Nearby(panels.map(panel => panel.center), reach)
    for at, panel in panels {
      for other in near.around(panel.center) {
        if other < at and collide(panels[other], panel, tolerance) {
          fail Refusal { reason: "panels {panels[other].id} and {panel.id} overlap" }
        }
      }
    }
  }
}

// More than the panel's diagonal.
fn span(site: Layout, panel: Panel) -> Int {
  size = layout.extent(site.models[panel.model], panel.orientation)
  size.across + size.up
}

fn collide(a: Panel, b: Panel, tolerance: Int) -> Bool {
  if gaps.between_boxes(a.footprint, b.footprint) >= 0 { return false }

  // However wide the tolerance, it doesn't excuse covering half of a panel.
  depth(a, b) > min(tolerance, min(depth(a, a), depth(b, b)) / 2)
}

fn depth(a: Panel, b: Panel) -> Int { -gaps.between(a.footprint, b.footprint, gaps.no_slack) }
