// The distances from an array to the edges of its roof face, along the roof.
import json { Json }
import ./arrays { Array }
import ./design { EdgeKind }
import ./gaps { Figure }
import ./layout { Edge, Layout, Panel }
import ./nearness

pub table Unit | micrometers: Int | symbol: Str {
  mm           | 1000             | "mm"
  inches       | 25_400           | "in"
}

pub Unit is Json

// The distance is in whole units, to the nearest edge of that kind.
pub data Clearance { edge: EdgeKind, distance: Int }

// No panel of the array is nearer than the clearance says to any edge of that kind on its face.
pub spec fn is_kept(clearance: Clearance, site: Layout, array: Array, unit: Unit) -> Bool {
  array.face < site.faces.size and every edge in site.faces[array.face].edges {
    if edge.kind == clearance.edge {
      array_is_clear_of_edge(site, array, edge, clearance.distance * unit.micrometers)
    }
  }
}

pub spec fn array_is_clear_of_edge(
  site: Layout,
  array: Array,
  edge: Edge,
  micrometers: Int,
) -> Bool {
  every at in array.members {
    if site.panels.get(at) is some(panel) {
      gaps.are_apart(panel.footprint.shape, edge.line, panel.slack, micrometers)
    }
  }
}

// Has a clearance for each kind of edge that the array's face has.
pub fn of(site: Layout, array: Array, unit: Unit) -> List<Clearance> {
  claim every clearance in result { is_kept(clearance, site, array, unit) }
  claim every edge in site.faces[array.face].edges {
    result.any(clearance => clearance.edge == edge.kind)
  }

  EdgeKind.all.filter_map(kind => clearance_to(kind, site, array, unit))
}

// Something that overlaps has no clearance, which is 0.
pub fn Unit.round_down(self, gap: Int) -> Int {
  claim if gap < 0 {
    result == 0
  } else {
    result * @micrometers <= gap < (result + 1) * @micrometers
  }

  if gap < 0 { 0 } else { gap / @micrometers }
}

// How near the panels come to the figures, in whole units.
pub fn least_distance(panels: [Panel], members: [Size], figures: [Figure], unit: Unit) -> Int {
  claim every i in members {
    i < panels.size and nearness.is_clear_of_figures(panels[i], figures, result * unit.micrometers)
  }

  gap = nearness.least(panels, members, figures)
  distance = unit.round_down(gap)
  prove every i in members {
    nearness.is_clear_of_figures(panels[i], figures, distance * unit.micrometers)
  } by {
    nearness.clear_by_less(panels[i], figures, gap, distance * unit.micrometers)
  }

  distance
}

fn clearance_to(kind: EdgeKind, site: Layout, array: Array, unit: Unit) -> Clearance? {
  claim (result is not none) == site.faces[array.face].edges.any(edge => edge.kind == kind)
  claim if result is some(clearance) {
    clearance.edge == kind and is_kept(clearance, site, array, unit)
  }

  lines = site.faces[array.face].lines_of(kind)
  if lines.is_empty() { return none }
  distance = least_distance(site.panels, array.members, lines, unit)
  Clearance { edge: kind, distance }
}

// The array's panels that hang over an edge of this kind.
pub fn overhanging(kind: EdgeKind, site: Layout, array: Array) -> List<Size> {
  lines = site.faces[array.face].lines_of(kind)
  nearness.overlapping(site.panels, array.members, lines)
}
