// The distances from an array to the edges of its roof face, along the roof.
import json { Json }
import ./arrays { Array }
import ./design { EdgeKind }
import ./gaps
import ./layout { Edge, Layout, Panel }

pub table Unit | micrometers: Int | symbol: Str {
  mm           | 1000             | "mm"
  inches       | 25_400           | "in"
}

pub Unit is Json

// The distance is in whole units, to the nearest edge of that kind.
pub data Clearance { edge: EdgeKind, distance: Int }

// No panel of the array is nearer than the clearance says to any edge of that kind on its face.
pub spec fn is_kept(clearance: Clearance, site: Layout, array: Array, unit: Unit) -> Bool {
  array.face < site.faces.size and every edge in site.faces[array.face].edges {
    if edge.kind == clearance.edge {
      all_clear(site, array, edge, clearance.distance * unit.micrometers)
    }
  }
}

pub spec fn all_clear(site: Layout, array: Array, edge: Edge, micrometers: Int) -> Bool {
  every at in array.members {
    if site.panels.get(at) is some(panel) { is_clear(panel, edge, micrometers) }
  }
}

pub spec fn is_clear(panel: Panel, edge: Edge, micrometers: Int) -> Bool {
  gaps.are_apart(panel.footprint, edge.line, panel.slack, micrometers)
}

// Has a clearance for each kind of edge that the array's face has.
pub fn of(site: Layout, array: Array, unit: Unit) -> List<Clearance> {
  claim every clearance in result { is_kept(clearance, site, array, unit) }
  claim every edge in site.faces[array.face].edges {
    result.any(clearance => clearance.edge == edge.kind)
  }

  EdgeKind.all.filter_map(kind => clearance_to(kind, site, array, unit))
}

// Something that overlaps has no clearance, which is 0.
pub fn Unit.round_down(self, gap: Int) -> Int {
  claim if gap < 0 {
    result == 0
  } else {
    result * @micrometers <= gap < (result + 1) * @micrometers
  }

  if gap < 0 { 0 } else { gap / @micrometers }
}

fn clearance_to(kind: EdgeKind, site: Layout, array: Array, unit: Unit) -> Clearance? {
  claim (result is not none) == site.faces[array.face].edges.any(edge => edge.kind == kind)
  claim if result is some(clearance) {
    clearance.edge == kind and is_kept(clearance, site, array, unit)
  }

  edges = site.faces[array.face].edges.filter(edge => edge.kind == kind)
  gaps_found = edges.map(edge => gap_to(edge, site, array))
  distance = unit.round_down(try gaps_found.min())
  prove every i in 0..edges.size {
    all_clear(site, array, edges[i], distance * unit.micrometers)
  } by {
    clear_by_less(site, array, edges[i], gaps_found[i], distance * unit.micrometers)
  }

  Clearance { edge: kind, distance }
}

fn gap_to(edge: Edge, site: Layout, array: Array) -> Int {
  claim all_clear(site, array, edge, result)

  array.members.map(at => panel_gap(site.panels[at], edge)).min() else panic("an array has a panel")
}

// In micrometers. It's negative if the panel hangs over the edge.
pub fn panel_gap(panel: Panel, edge: Edge) -> Int {
  claim is_clear(panel, edge, result)

  gaps.between(panel.footprint, edge.line, panel.slack)
}

// An overlap of less than a millimeter is taken for rounding in the export.
pub fn is_overlap(gap: Int) -> Bool { gap <= -1000 }

proof fn clear_by_less(site: Layout, array: Array, edge: Edge, more: Int, less: Int) {
  require all_clear(site, array, edge, more), less <= more or less <= 0
  claim all_clear(site, array, edge, less)
}
