// Checks the arrays that the search found, on every run. The search isn't proved, but these are.
import ./arrays { Array }
import ./grids { Limits }
import ./layout { Layout, Panel }
import ./lineup
import ./lists

// Stops the program if the arrays break a rule, since that's a bug in the search.
pub fn confirm(found: [Array], site: Layout, limits: Limits) {
  claim arrays.hold_each_once(found, site.panels.size)
  claim every array in found { arrays.is_full_and_uniform(array, site.panels) }
  claim every array in found { arrays.stands_as_listed(array, site, limits) }

  if not obey_rules(found, site.panels) { panic("the arrays that were found break a rule") }
  if not found.all(array => is_lined_up(array, site, limits)) {
    panic("an array has a panel out of place")
  }
}

fn obey_rules(found: [Array], panels: [Panel]) -> Bool {
  claim if result { arrays.hold_each_once(found, panels.size) }
  claim if result {
    every array in found { arrays.is_full_and_uniform(array, panels) }
  }

  found.flat_map(array => array.members).sorted() == lists.positions(panels.size)
    and found.all(array => {
      array.rows >= 1
        and array.columns >= 1
        and array.members.size == array.rows * array.columns
        and array.members.all(
          at => panels[at].face == array.face and panels[at].model == array.model
        )
    })
}

pub fn is_lined_up(array: Array, site: Layout, limits: Limits) -> Bool {
  claim if result { arrays.stands_as_listed(array, site, limits) }

  size = layout.extent(site.models[array.model], array.orientation)
  array.members.all(at => arrays.is_turned_alike(site.panels[at], array))
    and lineup.check(arrays.centers_by_row(array, site.panels), array.columns, size, limits)
}
