// The records that the clerk types into the portal.
import json { Json }
import ./arrays { Array }
import ./clearances { Clearance, Unit }
import ./design { Azimuth, Orientation, Tilt, Watts }
import ./grids { Limits }
import ./layout { Layout }
import ./notes { Note }
import ./overlaps
import ./wiring

part proofs/permit

pub data FaceRecord {
  id: Text,
  pitch: Tilt,
  azimuth: Azimuth,
  arrays: Int,
  panels: Int,
  watts: Watts,
}

pub data ArrayRecord {
  id: Text,
  face: Text,
  model: Text,
  orientation: Orientation,
  tilt: Tilt,
  azimuth: Azimuth,
  rows: Int,
  columns: Int,
  watts: Watts,
  clearances: List<Clearance>,
  panel_ids: List<List<Text>>,  // by row, from the top
}

pub data ModelCount { model: Text, count: Int }

pub data WiringRecord {
  id: Text,
  input: Text?,
  strings: Int,
  panels_per_string: Int,
  each_string: List<ModelCount>,
  watts: Watts,
  arrays: List<Text>,
  panel_ids: List<List<Text>>,  // by string, in the order that they're wired
}

pub data Permit {
  panels: Int,
  watts: Watts,
  units: Unit,
  faces: List<FaceRecord>,
  arrays: List<ArrayRecord>,
  wiring_groups: List<WiringRecord>,
  notes: List<Note>,
}

pub Permit is Json { writes_null = true }

pub fn of(site: Layout, limits: Limits, units: Unit) -> Permit {
  // The total and the arrays both have exactly the panels' rated watts.
  claim if succeeds {
    result.watts.units == site.panels.sum(panel => rating(site, panel.model))
      and result.arrays.sum(array => array.watts.units) == result.watts.units
  }

  claim if succeeds {
    describe_all(result.arrays, site, arrays.find(site, limits), result.units)
  }

  overlaps.refuse_any(site, limits.tolerance)
  wired = wiring.trace_all(site.panels)
  found = arrays.find(site, limits)
  records = array_records(site, found, units)
  proof watts_add_up(site, found)
  Permit {
    panels: site.panels.size,
    watts: records.sum(array => array.watts),
    units,
    faces: face_records(site, records),
    arrays: records,
    wiring_groups: wiring_records(site, wired.groups, found),
    notes: notes.list(site, found, wired, units),
  }
}

// In hundredths of a watt.
spec fn rating(site: Layout, model: Int) -> Int {
  if site.models.get(model) is some(listed) { listed.watts.units } else { 0 }
}

spec fn nameplate(site: Layout, array: Array) -> Int {
  array.rows * array.columns * rating(site, array.model)
}

// The record has the array's size, face and model, and a true clearance to each kind of edge.
spec fn describes(record: ArrayRecord, site: Layout, array: Array, unit: Unit) -> Bool {
  record.rows == array.rows
    and record.columns == array.columns
    and array.model < site.models.size
    and record.model == site.models[array.model].id
    and array.face < site.faces.size
    and record.face == site.faces[array.face].id
    and (every clearance in record.clearances { clearances.is_kept(clearance, site, array, unit) })
    and every edge in site.faces[array.face].edges {
      record.clearances.any(clearance => clearance.edge == edge.kind)
    }
}

spec fn describe_all(records: [ArrayRecord], site: Layout, found: [Array], unit: Unit) -> Bool {
  records.size == found.size
    and every i in 0..found.size { describes(records[i], site, found[i], unit) }
}

fn array_records(site: Layout, found: [Array], unit: Unit) -> List<ArrayRecord> {
  claim result.sum(record => record.watts.units) == found.sum(array => nameplate(site, array))
  claim describe_all(result, site, found, unit)

  var records = List<ArrayRecord>()
  for at, array in found {
    records.push(array_record(site, array, arrays.name(at), unit))
  }

  records
}

fn array_record(site: Layout, array: Array, id: Str, unit: Unit) -> ArrayRecord {
  claim result.watts.units == nameplate(site, array)
  claim describes(result, site, array, unit)

  model = site.models[array.model]
  ArrayRecord {
    id,
    face: site.faces[array.face].id,
    model: model.id,
    orientation: array.orientation,
    tilt: array.slope.tilt,
    azimuth: array.slope.azimuth,
    rows: array.rows,
    columns: array.columns,
    watts: model.watts * (array.rows * array.columns),
    clearances: clearances.of(site, array, unit),
    panel_ids: array.by_row().map(row => row.map(at => site.panels[at].id)),
  }
}

// A face with no panels isn't listed.
fn face_records(site: Layout, array_list: [ArrayRecord]) -> List<FaceRecord> {
  by_face = array_list.group_by(array => array.face)
  site.faces.filter_map(face => {
    on_face = try by_face.get(face.id)
    FaceRecord {
      id: face.id,
      pitch: face.slope.tilt,
      azimuth: face.slope.azimuth,
      arrays: on_face.size,
      panels: on_face.sum(array => array.rows * array.columns),
      watts: on_face.sum(array => array.watts),
    }
  })
}

fn wiring_records(site: Layout, groups: [wiring.Group], found: [Array]) -> List<WiringRecord> {
  array_of = arrays.by_panel(found)
  List.filled_by(groups.size, at => {
    group = groups[at]
    members = group.strings.flat_map(string => string)
    used = Set.of(members.map(member => array_of[member]))
    WiringRecord {
      id: wiring.name(at),
      input: group.input,
      strings: group.strings.size,
      panels_per_string: group.strings[0].size,
      each_string: group.makeup.map(((model, count)) => ModelCount {
        model: site.models[model].id,
        count,
      }),
      watts: members.sum(member => site.models[site.panels[member].model].watts),
      arrays: used.keys().sorted().map(array => arrays.name(array)),
      panel_ids: group.strings.map(string => string.map(member => site.panels[member].id)),
    }
  })
}
