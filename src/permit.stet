// The records that the clerk types into the portal.
import json { Json }
import ./access
import ./array_search
import ./arrays { Array }
import ./clearances { Clearance, Unit }
import ./coverage
import ./design { Azimuth, Orientation, Tilt, Watts }
import ./grids { Limits }
import ./layout { Layout }
import ./notes { Note }
import ./overlaps
import ./rules { Rules }
import ./wiring
import ./lists

part specs/permit, proofs/permit

pub data FaceRecord {
  id: Text,
  pitch: Tilt,
  azimuth: Azimuth,
  arrays: Int,
  panels: Int,
  watts: Watts,
}

pub data ArrayRecord {
  id: Text,
  face: Text,
  model: Text,
  orientation: Orientation,
  tilt: Tilt,
  azimuth: Azimuth,
  rows: Int,
  columns: Int,
  watts: Watts,
  clearances: List<Clearance>,
  panel_ids: List<List<Text>>,  // by row, from the top
}

pub data ModelCount { model: Text, count: Int }

pub data WiringRecord {
  id: Text,
  input: Text?,
  strings: Int,
  panels_per_string: Int,
  each_string: List<ModelCount>,
  watts: Watts,
  arrays: List<Text>,
  panel_ids: List<List<Text>>,  // by string, in the order that they're wired
}

pub data Permit {
  panels: Int,
  watts: Watts,
  units: Unit,
  faces: List<FaceRecord>,
  arrays: List<ArrayRecord>,
  wiring_groups: List<WiringRecord>,
  notes: List<Note>,
  fire_access: access.Report? = none,
}

pub Permit is Json

pub fn of(site: Layout, limits: Limits, units: Unit, town: Rules? = none) -> Permit {
  // The total and the arrays both have exactly the panels' rated watts.
  claim if succeeds {
    result.watts.units == site.panels.sum(panel => rating(site, panel.model))
      and result.arrays.sum(array => array.watts.units) == result.watts.units
  }

  // Each panel is named in exactly one array's record, and is counted once.
  claim if succeeds {
    is_permutation(
      result.arrays.flat_map(array => joined(array.panel_ids)),
      site.panels.map(panel => panel.id),
    )
      and result.panels == site.panels.size
      and result.arrays.sum(array => array.rows * array.columns) == result.panels
  }

  claim if succeeds {
    result.units == units
      and describe_all(result.arrays, site, array_search.find(site, limits), units)
  }

  claim if succeeds {
    sum_up_all(result.faces, site, array_search.find(site, limits))
  }

  claim if succeeds { accounts_for(result, site, wiring.trace_all(site.panels)) }
  claim if succeeds {
    if town is some(given) {
      result.fire_access is some(report)
        and report.units == given.units
        and identical(report.covered_percent, F64(coverage.of(site)))
        and access.checks_all(report.checks, site, given, coverage.of(site))
    } else {
      result.fire_access is none
    }
  }

  overlaps.refuse_any(site, limits.tolerance)
  wired = wiring.trace_all(site.panels)
  found = array_search.find(site, limits)
  records = array_records(site, found, units)
  proof totals_add_up(site, found)
  proof ids_are_listed_once(records, site, found, units)
  Permit {
    panels: site.panels.size,
    watts: records.sum(array => array.watts),
    units,
    faces: face_records(site, found),
    arrays: records,
    wiring_groups: wiring_records(site, wired.groups, found),
    notes: notes.list(site, found, wired, units),
    fire_access: town.map(given => access.report(site, found, given)),
  }
}

fn array_records(site: Layout, found: [Array], unit: Unit) -> List<ArrayRecord> {
  proved require every array in found { arrays.is_full_and_uniform(array, site.panels) }

  claim result.sum(record => record.watts.units) == found.sum(array => nameplate(site, array))
  claim describe_all(result, site, found, unit)

  var records = List<ArrayRecord>()
  for at, array in found {
    records.push(array_record(site, array, arrays.name(at), unit))
  }

  records
}

fn array_record(site: Layout, array: Array, id: Str, unit: Unit) -> ArrayRecord {
  proved require arrays.is_full_and_uniform(array, site.panels)
  claim describes(result, site, array, unit)

  ArrayRecord {
    id,
    face: site.faces[array.face].id,
    model: site.models[array.model].id,
    orientation: array.orientation,
    tilt: array.slope.tilt,
    azimuth: array.slope.azimuth,
    rows: array.rows,
    columns: array.columns,
    watts: watts_of(site, array),
    clearances: clearances.of(site, array, unit),
    panel_ids: ids_of(site, array.by_row()),
  }
}

fn watts_of(site: Layout, array: Array) -> Watts {
  claim result.units == nameplate(site, array)

  site.models[array.model].watts * (array.rows * array.columns)
}

fn ids_of(site: Layout, lists: [List<Size>]) -> List<List<Text>> {
  claim result.size == lists.size
  claim every i, ids in result { ids == lists[i].map(at => id_of(site, at)) }
  claim joined(result) == lists.flat_map(list => list).map(at => id_of(site, at))

  lists.map(list => list.map(at => site.panels[at].id))
}

// A face with no panels isn't listed.
fn face_records(site: Layout, found: [Array]) -> List<FaceRecord> {
  proved require arrays.hold_each_once(found, site.panels.size)
  proved require every array in found { arrays.is_full_and_uniform(array, site.panels) }
  claim sum_up_all(result, site, found)

  prove every face in 0..site.faces.size {
    found.any(array => array.face == face) == site.panels.any(panel => panel.face == face)
  }

  used = lists.positions(site.faces.size).filter(face => found.any(array => array.face == face))
  prove used == faces_in_use(site)
  used.map(face => face_record(site, found, face))
}

fn face_record(site: Layout, found: [Array], face: Size) -> FaceRecord {
  proved require arrays.hold_each_once(found, site.panels.size)
  proved require every array in found { arrays.is_full_and_uniform(array, site.panels) }
  claim sums_up(result, site, found, face)

  on_face = found.filter(array => array.face == face)
  watts = on_face.map(array => watts_of(site, array))
  proof face_adds_up(site, found, face)
  prove watts.sum(each => each.units) == on_face.sum(array => nameplate(site, array))
  FaceRecord {
    id: site.faces[face].id,
    pitch: site.faces[face].slope.tilt,
    azimuth: site.faces[face].slope.azimuth,
    arrays: on_face.size,
    panels: on_face.sum(array => array.rows * array.columns),
    watts: watts.sum(each => each),
  }
}

fn wiring_records(site: Layout, groups: [wiring.Group], found: [Array]) -> List<WiringRecord> {
  proved require every group in groups { wiring.is_true_group(group, site.panels) }
  claim result.size == groups.size
  claim every i, group in groups { describes_group(result[i], site, group) }

  array_of = arrays.by_panel(found)
  List.filled_by(groups.size, at => wiring_record(site, groups[at], wiring.name(at), array_of))
}

fn wiring_record(site: Layout, group: wiring.Group, id: Str, array_of: [Size]) -> WiringRecord {
  proved require wiring.is_true_group(group, site.panels)
  claim describes_group(result, site, group)

  members = group.strings.flat_map(string => string)
  used = Set.of(members.map(member => array_of[member]))
  watts: List<Watts> = members.map(member => site.models[site.panels[member].model].watts)
  WiringRecord {
    id,
    input: group.input,
    strings: group.strings.size,
    panels_per_string: group.strings[0].size,
    each_string: group.makeup.map(share => ModelCount {
      model: site.models[share.0].id,
      count: share.1,
    }),
    watts: watts.sum(each => each),
    arrays: used.keys().sorted().map(array => arrays.name(array)),
    panel_ids: ids_of(site, group.strings),
  }
}
