// Shows that counting by arrays gives the same totals as counting by panels.
part of permit

// `worth` gives what one panel counts for, from its face and its model.
spec fn worth_at(site: Layout, at: Int, worth: fn(Int, Int) -> Int) -> Int {
  if site.panels.get(at) is some(panel) { worth(panel.face, panel.model) } else { 0 }
}

proof fn totals_add_up(site: Layout, found: [Array]) {
  require arrays.hold_each_once(found, site.panels.size)
  require every array in found { arrays.is_full_and_uniform(array, site.panels) }
  claim found.sum(array => nameplate(site, array))
    == site.panels.sum(panel => rating(site, panel.model))
  claim found.sum(array => array.rows * array.columns) == site.panels.size

  worth_adds_up(site, found, (_, model) => rating(site, model))
  worth_adds_up(site, found, (_, _) => 1)
}

proof fn face_adds_up(site: Layout, found: [Array], face: Int) {
  spec its_arrays = found.filter(array => array.face == face)
  spec its_panels = site.panels.filter(panel => panel.face == face)

  require arrays.hold_each_once(found, site.panels.size)
  require every array in found { arrays.is_full_and_uniform(array, site.panels) }

  claim its_arrays.sum(array => nameplate(site, array))
    == its_panels.sum(panel => rating(site, panel.model))
  claim its_arrays.sum(array => array.rows * array.columns) == its_panels.size
  claim (its_arrays.size > 0) == site.panels.any(panel => panel.face == face)

  worth_on_face(site, found, face, (_, model) => rating(site, model))
  worth_on_face(site, found, face, (_, _) => 1)
  prove every array in its_arrays { array.rows * array.columns >= 1 }
  prove its_arrays.sum(array => array.rows * array.columns) >= its_arrays.size
}

proof fn worth_on_face(site: Layout, found: [Array], face: Int, worth: fn(Int, Int) -> Int) {
  require arrays.hold_each_once(found, site.panels.size)
  require every array in found { arrays.is_full_and_uniform(array, site.panels) }
  claim found
      .filter(array => array.face == face)
      .sum(array => array.rows * array.columns * worth(array.face, array.model))
    == site.panels.filter(panel => panel.face == face).sum(panel => worth(panel.face, panel.model))

  worth_adds_up(site, found, (on, model) => if on == face { worth(on, model) } else { 0 })
  filter_sum(
    found,
    array => array.face == face,
    array => array.rows * array.columns * worth(array.face, array.model),
  )
  filter_sum(site.panels, panel => panel.face == face, panel => worth(panel.face, panel.model))
}

proof fn worth_adds_up(site: Layout, found: [Array], worth: fn(Int, Int) -> Int) {
  require arrays.hold_each_once(found, site.panels.size)
  require every array in found { arrays.is_full_and_uniform(array, site.panels) }
  claim found.sum(array => array.rows * array.columns * worth(array.face, array.model))
    == site.panels.sum(panel => worth(panel.face, panel.model))

  worth_of_members(site, found, worth)

  // The arrays only put the panels in another order.
  permutation_sum(
    found.flat_map(array => array.members),
    range_list(0, site.panels.size),
    at => worth_at(site, at, worth),
  )
}

proof fn worth_of_members(site: Layout, found: [Array], worth: fn(Int, Int) -> Int) {
  require every array in found { arrays.is_full_and_uniform(array, site.panels) }
  claim found.sum(array => array.rows * array.columns * worth(array.face, array.model))
    == found.flat_map(array => array.members).sum(at => worth_at(site, at, worth))

  if found.last() is some(last) {
    worth_of_members(site, found[..found.size - 1], worth)
    prove last.members.sum(at => worth_at(site, at, worth))
      == last.members.size * worth(last.face, last.model)
  }
}

proof fn ids_are_listed_once(records: [ArrayRecord], site: Layout, found: [Array], unit: Unit) {
  require arrays.hold_each_once(found, site.panels.size), describe_all(records, site, found, unit)
  claim is_permutation(
    records.flat_map(record => joined(record.panel_ids)),
    site.panels.map(panel => panel.id),
  )

  ids_of_members(records, site, found, unit)
  prove range_list(0, site.panels.size).map(at => id_of(site, at))
    == site.panels.map(panel => panel.id)
}

proof fn ids_of_members(records: [ArrayRecord], site: Layout, found: [Array], unit: Unit) {
  require describe_all(records, site, found, unit)
  claim records.flat_map(record => joined(record.panel_ids))
    == found.flat_map(array => array.members).map(at => id_of(site, at))

  if found.size > 0 {
    ids_of_members(records[..found.size - 1], site, found[..found.size - 1], unit)
  }
}

pub proof fn rules_change_nothing_else(site: Layout, limits: Limits, units: Unit, town: Rules) {
  claim if of(site, limits, units, town) returns checked {
    if of(site, limits, units) returns plain {
      identical(Permit { ..checked, fire_access: none }, plain)
    }
  }
}
