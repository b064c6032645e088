// What the permit's claims mean by a true record.
part of permit

// In hundredths of a watt.
spec fn rating(site: Layout, model: Int) -> Int {
  if site.models.get(model) is some(listed) { listed.watts.units } else { 0 }
}

spec fn nameplate(site: Layout, array: Array) -> Int {
  array.rows * array.columns * rating(site, array.model)
}

spec fn id_of(site: Layout, at: Int) -> Text {
  if site.panels.get(at) is some(panel) { panel.id } else { "" }
}

spec fn joined(lists: [List<Text>]) -> [Text] { lists.flat_map(list => list) }

// The ids are those of the array's panels, each at its row and column.
spec fn names_members(ids: [List<Text>], site: Layout, array: Array) -> Bool {
  ids.size == array.rows
    and (every row in ids { row.size == array.columns })
    and joined(ids) == array.members.map(at => id_of(site, at))
}

// The record has the array's size, panels, angles, face and model, and a true clearance to each
// kind of edge.
spec fn describes(record: ArrayRecord, site: Layout, array: Array, unit: Unit) -> Bool {
  record.rows == array.rows
    and record.columns == array.columns
    and names_members(record.panel_ids, site, array)
    and record.watts.units == nameplate(site, array)
    and record.orientation == array.orientation
    and identical(record.tilt, array.slope.tilt)
    and identical(record.azimuth, array.slope.azimuth)
    and array.model < site.models.size
    and record.model == site.models[array.model].id
    and array.face < site.faces.size
    and record.face == site.faces[array.face].id
    and (every clearance in record.clearances { clearances.is_kept(clearance, site, array, unit) })
    and every edge in site.faces[array.face].edges {
      record.clearances.any(clearance => clearance.edge == edge.kind)
    }
}

spec fn describe_all(records: [ArrayRecord], site: Layout, found: [Array], unit: Unit) -> Bool {
  records.size == found.size
    and every i in 0..found.size { describes(records[i], site, found[i], unit) }
}

// The positions of the faces that have panels, in order.
spec fn faces_in_use(site: Layout) -> [Int] {
  range_list(0, site.faces.size).filter(face => site.panels.any(panel => panel.face == face))
}

// The record has the face's angles, and exactly the count and the watts of the panels on it.
spec fn sums_up(record: FaceRecord, site: Layout, found: [Array], face: Int) -> Bool {
  0 <= face < site.faces.size
    and record.id == site.faces[face].id
    and identical(record.pitch, site.faces[face].slope.tilt)
    and identical(record.azimuth, site.faces[face].slope.azimuth)
    and record.arrays == found.count(array => array.face == face)
    and record.panels == site.panels.count(panel => panel.face == face)
    and record.watts.units
      == site.panels.filter(panel => panel.face == face).sum(panel => rating(site, panel.model))
}

spec fn sum_up_all(records: [FaceRecord], site: Layout, found: [Array]) -> Bool {
  records.size == faces_in_use(site).size
    and every i in 0..records.size { sums_up(records[i], site, found, faces_in_use(site)[i]) }
}

// The record has the group's input and strings, and counts their panels, models and watts exactly.
spec fn describes_group(record: WiringRecord, site: Layout, group: wiring.Group) -> Bool {
  record.input == group.input
    and record.strings == group.strings.size
    and (every string in group.strings { string.size == record.panels_per_string })
    and record.panel_ids.size == group.strings.size
    and (every i, ids in record.panel_ids { ids == group.strings[i].map(at => id_of(site, at)) })
    and record.watts.units
      == group.strings.flat_map(string => string).sum(at => rating_at(site, at))
    and record.each_string.size == group.makeup.size
    and every i, share in group.makeup {
      share.0 < site.models.size
        and record.each_string[i].model == site.models[share.0].id
        and record.each_string[i].count == share.1
    }
}

spec fn rating_at(site: Layout, at: Int) -> Int {
  if site.panels.get(at) is some(panel) { rating(site, panel.model) } else { 0 }
}

// Each group has its record, and a note names the panels that are in none.
spec fn accounts_for(records: Permit, site: Layout, wired: wiring.Wiring) -> Bool {
  records.wiring_groups.size == wired.groups.size
    and (every i, group in wired.groups { describes_group(records.wiring_groups[i], site, group) })
    and (wired.unwired.size == 0 or records.notes.has(notes.about_unwired(site, wired.unwired)))
}
