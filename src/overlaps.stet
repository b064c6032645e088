// Finds the panels that overlap each other, or a face that isn't their own.
import ./design { Refusal }
import ./gaps
import ./layout { Layout, Panel }
import ./nearby { Nearby }
import ./nearness
import ./regions { Bounds }

// Refuses a design with two panels in one place, as when a row was pasted twice. Its permit would
// list watts that can't be built. An overlap of up to `tolerance` micrometers is taken for a small
// offset.
pub fn refuse_any(site: Layout, tolerance: Int) {
  for _, panels in site.panels.group_by(panel => panel.face) {
    reach = panels.map(panel => span(site, panel)).max() else panic("a group isn't empty")
    near = Nearby(panels.map(panel => panel.center), reach)
    for at, panel in panels {
      for other in near.around(panel.center) {
        if other < at and collide(panels[other], panel, tolerance) {
          fail Refusal { reason: "panels {panels[other].id} and {panel.id} overlap" }
        }
      }
    }
  }
}

// More than the panel's diagonal.
fn span(site: Layout, panel: Panel) -> Int {
  size = layout.extent(site.models[panel.model], panel.orientation)
  size.across + size.up
}

fn collide(a: Panel, b: Panel, tolerance: Int) -> Bool {
  if gaps.between_boxes(a.footprint.shape, b.footprint.shape) >= 0 { return false }

  // However wide the tolerance, it doesn't excuse covering half of a panel.
  depth(a, b) > min(tolerance, min(depth(a, a), depth(b, b)) / 2)
}

fn depth(a: Panel, b: Panel) -> Int {
  -gaps.between(a.footprint.shape, b.footprint.shape, gaps.no_slack)
}

// For each other face that some of one face's panels overlap, its position and those panels.
pub fn with_other_faces(site: Layout, face: Size, members: [Size]) -> List<(Size, List<Size>)> {
  require members.size >= 1

  reach = members.map(at => span(site, site.panels[at])).max() else panic("there's a panel")
  all_panels = Bounds.around(members.map(at => site.panels[at].center)).grown(reach / 2)
  var found = List<(Size, List<Size>)>()
  for at, other in site.faces {
    if at == face or not all_panels.meets(other.plan.bounds) { continue }
    panels = members.filter(member => overlaps_face(site, site.panels[member], other))
    if not panels.is_empty() { found.push((at, panels)) }
  }

  found
}

// The other face's border is measured on the panel's own roof, as an overhang is, so a panel that
// hangs over the ridge has both details or neither.
fn overlaps_face(site: Layout, panel: Panel, other: layout.Face) -> Bool {
  box = Bounds.around([panel.center]).grown(span(site, panel) / 2)
  if not box.meets(other.plan.bounds) { return false }

  roof = site.faces[panel.face].slope
  other.plan.encloses(panel.center) or other.plan.border.any(line => {
    if not box.is_near(line) { return false }
    edge: gaps.Shape = [roof.locate(line.from), roof.locate(line.to)]
    nearness.is_overlap(gaps.between(panel.footprint.shape, edge, panel.slack))
  })
}
