// Shows that counting watts by arrays gives the same total as counting them by panels.
part of permit

spec fn rating_of_panel(site: Layout, at: Int) -> Int {
  if site.panels.get(at) is some(panel) { rating(site, panel.model) } else { 0 }
}

proof fn watts_add_up(site: Layout, found: [Array]) {
  require arrays.hold_each_once(found, site.panels.size)
  require every array in found { arrays.is_full_and_uniform(array, site.panels) }
  claim found.sum(array => nameplate(site, array))
    == site.panels.sum(panel => rating(site, panel.model))

  watts_of_members(site, found)

  // The arrays only put the panels in another order.
  permutation_sum(
    found.flat_map(array => array.members),
    range_list(0, site.panels.size),
    at => rating_of_panel(site, at),
  )
}

proof fn watts_of_members(site: Layout, found: [Array]) {
  require every array in found { arrays.is_full_and_uniform(array, site.panels) }
  claim found.sum(array => nameplate(site, array))
    == found.flat_map(array => array.members).sum(at => rating_of_panel(site, at))

  if found.last() is some(last) {
    watts_of_members(site, found[..found.size - 1])
    prove last.members.sum(at => rating_of_panel(site, at))
      == last.members.size * rating(site, last.model)
  }
}
