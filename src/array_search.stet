// Remodels a layout's panels as rectangular arrays.
import ./array_checks
import ./arrays { Array }
import ./blocks
import ./grids { Extent, Limits }
import ./layout { Layout }
import ./lists
import ./nearby
import ./slopes { Slope }

// The arrays come face by face, with the grids on a face from left to right.
pub fn find(site: Layout, limits: Limits) -> List<Array> {
  claim arrays.hold_each_once(result, site.panels.size)
  claim every array in result { arrays.is_full_and_uniform(array, site.panels) }
  claim every array in result { arrays.stands_as_listed(array, site, limits) }

  found = search(site, limits)
  array_checks.confirm(found, site, limits)
  found
}

fn search(site: Layout, limits: Limits) -> List<Array> {
  kinds = lists.positions(site.panels.size).group_by(at => {
    panel = site.panels[at]
    (panel.face, panel.model, panel.orientation)
  })

  var divided = List<List<Array>>()
  for _, kind in kinds {
    for cluster in clusters(site, kind, limits) {
      divided.append(divide_cluster(site, cluster, limits))
    }
  }

  divided.sorted_by(grid => listing_order(site, grid[0])).flat_map(grid => grid)
}

// Panels of one kind, parted where they're too far apart to be in one grid. Angles are only
// compared within a cluster, so that panels elsewhere on the face can't change its arrays.
fn clusters(site: Layout, members: [Size], limits: Limits) -> List<List<Size>> {
  nearby.clusters(members, limits.reach(extent_of(site, members)), at => site.panels[at].center)
}

// Parts a cluster by its panels' angles, after which a part may be several clusters.
fn clusters_alike(site: Layout, cluster: [Size], limits: Limits) -> List<List<Size>> {
  groups = slopes.group_alike(cluster, at => site.panels[at].slope)
  if groups.size == 1 { groups } else { groups.flat_map(group => clusters(site, group, limits)) }
}

// The size of each of these panels, which are of one kind.
fn extent_of(site: Layout, members: [Size]) -> Extent {
  sample = site.panels[members[0]]
  layout.extent(site.models[sample.model], sample.orientation)
}

fn listing_order(site: Layout, array: Array) -> (Int, Int, Int) {
  first = site.faces[array.face].slope.locate(site.panels[array.members[0]].center)
  (array.face, first.x, -first.y)
}

fn array_count(divided: [List<Array>]) -> Int { divided.sum(grid => grid.size) }

// Returns the arrays of each grid. Parting panels by how alike their angles are may cut through a
// block, so this also tries each azimuth's panels as if they were alone.
fn divide_cluster(site: Layout, cluster: [Size], limits: Limits) -> List<List<Array>> {
  together =
    clusters_alike(site, cluster, limits).flat_map(alike => divide_alike(site, alike, limits))
  groups = slopes.group_by_azimuth(cluster, at => site.panels[at].slope)
  apart_if_fewer(site, together, groups, limits, part => divide_cluster(site, part, limits))
}

// The same, for a cluster whose angles count as the same. It may still be blocks at slightly
// different angles, which no one direction suits, so it tries them apart too.
fn divide_alike(site: Layout, members: [Size], limits: Limits) -> List<List<Array>> {
  together = divide_whole(site, members, limits)
  if array_count(together) == 1 { return together }
  groups = slopes.group_closer(members, at => site.panels[at].slope)
  apart_if_fewer(site, together, groups, limits, part => divide_alike(site, part, limits))
}

// Divides each cluster of each group by itself, and takes that if it has fewer arrays.
fn apart_if_fewer(
  site: Layout,
  take together: List<List<Array>>,
  groups: [List<Size>],
  limits: Limits,
  divide: fn([Size]) -> List<List<Array>>,
) -> List<List<Array>> {
  if groups.size == 1 { return together }

  // Each part takes an array, so this rules out angles that only vary at random.
  parts = groups.flat_map(group => clusters(site, group, limits))
  if parts.size >= array_count(together) { return together }
  apart = parts.flat_map(part => divide(part))
  if array_count(apart) < array_count(together) { apart } else { together }
}

fn divide_whole(site: Layout, members: [Size], limits: Limits) -> List<List<Array>> {
  frames = stated_frames(site, members) + fitted_frames(site, members, limits)
  var best = divide_along(frames[0], site, members, limits)
  for frame in frames[1..] {
    if array_count(best) == 1 { break }
    divided = divide_along(frame, site, members, limits)
    if array_count(divided) < array_count(best) { best = divided }
  }

  best
}

// The ways that the design says these panels' rows may run. A long row looks crooked if the azimuth
// is even slightly off, and either the panels' or the face's may be.
fn stated_frames(site: Layout, members: [Size]) -> List<Slope> {
  slope = typical_slope(site, members)
  face_azimuth = site.faces[site.panels[members[0]].face].slope.azimuth
  turn = slopes.turn_between(slope.azimuth, face_azimuth)
  if turn == 0.0 or not slopes.is_within_tolerance(turn) { return [slope] }
  [Slope { ..slope, azimuth: face_azimuth }, slope]
}

// The ways that the rows and the columns are seen to run, since an export may round its azimuths.
fn fitted_frames(site: Layout, members: [Size], limits: Limits) -> List<Slope> {
  slope = typical_slope(site, members)
  centers = members.map(at => slope.locate(site.panels[at].center))
  slope.fitted_to(grids.course(centers, extent_of(site, members), limits))
}

fn typical_slope(site: Layout, members: [Size]) -> Slope {
  slopes.typical(members.map(at => site.panels[at].slope))
}

fn divide_along(slope: Slope, site: Layout, members: [Size], limits: Limits) -> List<List<Array>> {
  // Sorting makes the grids the same whatever order the export lists the panels in.
  located = members
    .map(at => (slope.locate(site.panels[at].center), at))
    .sorted_by(((center, _)) => (-center.y, center.x))
  blocks.find(located.map(entry => entry.0), extent_of(site, members), limits).map(grid => {
    first = located[grid[0].members[0]].1
    grid.map(
      block => array_of(site, slope, block.members.map(at => located[at].1), block.columns, first)
    )
  })
}

fn array_of(site: Layout, frame: Slope, members: [Size], columns: Int, grid: Size) -> Array {
  first = site.panels[members[0]]
  Array {
    face: first.face,
    model: first.model,
    orientation: first.orientation,
    slope: typical_slope(site, members),
    frame,
    rows: members.size / columns,
    columns,
    members,
    grid,
    offset: offset_of(site, members, columns, frame),
  }
}

// The frame that an array was found in may suit its face or its neighbors better than itself, so
// this takes whichever way it's straightest.
fn offset_of(site: Layout, members: [Size], columns: Int, found_in: Slope) -> Int {
  var frames = stated_frames(site, members)
  frames.push_unique(found_in)
  offsets = frames.map(frame => {
    grids.worst_offset(members.map(at => frame.locate(site.panels[at].center)), columns)
  })

  offsets.min() else panic("there's a frame")
}
