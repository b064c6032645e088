// Remodels a layout's panels as few rectangular arrays.
//
// Rows can only be found along one slope at a time, called a frame, and an export's angles are too
// rough to say which. So this tries several ways, from the outside in:
//
// 1. `search` parts the panels by face, model and orientation, and then into clusters that are too
//    far apart to share a grid.
// 2. `together_or_by_azimuth` parts a cluster so that each part's angles are within the tolerance,
//    as an array's have to be. That may cut through a block whose tilts vary, so it then tries the
//    panels of each azimuth as if they were alone.
// 3. `together_or_by_closer_angles` tries such a part whole. It may still be blocks at slightly
//    different angles, which no one frame suits, so it then tries groups that vary half as much.
// 4. `along_best_frame` tries the face's azimuth, the panels' median, and then the ways that the
//    rows and the columns are seen to run, since any of the azimuths may have been rounded.
// 5. `along_frame` has blocks.stet find the grids, and cut each into the fewest rectangles.
//
// At each step, a later way is only taken if it has fewer arrays.
import ./array_checks
import ./arrays { Array }
import ./blocks
import ./grids { Extent, Limits }
import ./layout { Layout }
import ./lists
import ./nearby
import ./slopes { Slope }

// The arrays that each grid is cut into.
type Division = List<List<Array>>

// The arrays come face by face, with the grids on a face from left to right.
pub fn find(site: Layout, limits: Limits) -> List<Array> {
  claim arrays.hold_each_once(result, site.panels.size)
  claim every array in result { arrays.is_full_and_uniform(array, site.panels) }
  claim every array in result { arrays.stands_as_listed(array, site, limits) }

  found = search(site, limits)
  array_checks.confirm(found, site, limits)
  found
}

fn search(site: Layout, limits: Limits) -> List<Array> {
  kinds = lists.positions(site.panels.size).group_by(at => {
    panel = site.panels[at]
    (panel.face, panel.model, panel.orientation)
  })

  var divided: Division = []
  for _, kind in kinds {
    for cluster in clusters(site, kind, limits) {
      divided.append(together_or_by_azimuth(site, cluster, limits))
    }
  }

  divided.sorted_by(grid => listing_order(site, grid[0])).flat_map(grid => grid)
}

// Panels of one kind, parted where they're too far apart to be in one grid. Angles are only
// compared within a cluster, so that panels elsewhere on the face can't change its arrays.
fn clusters(site: Layout, members: [Size], limits: Limits) -> List<List<Size>> {
  nearby.clusters(members, limits.reach(extent_of(site, members)), at => site.panels[at].center)
}

// Parts a cluster by its panels' angles, after which a part may be several clusters.
fn clusters_within_tolerance(site: Layout, cluster: [Size], limits: Limits) -> List<List<Size>> {
  groups = slopes.group_within_tolerance(cluster, at => site.panels[at].slope)
  if groups.size == 1 { groups } else { groups.flat_map(group => clusters(site, group, limits)) }
}

fn together_or_by_azimuth(site: Layout, cluster: [Size], limits: Limits) -> Division {
  together = clusters_within_tolerance(site, cluster, limits)
    .flat_map(alike => together_or_by_closer_angles(site, alike, limits))
  groups = slopes.group_by_exact_azimuth(cluster, at => site.panels[at].slope)
  apart_if_fewer(site, together, groups, limits, part => together_or_by_azimuth(site, part, limits))
}

fn together_or_by_closer_angles(site: Layout, members: [Size], limits: Limits) -> Division {
  together = along_best_frame(site, members, limits)
  if array_count(together) == 1 { return together }
  groups = slopes.group_by_half_spread(members, at => site.panels[at].slope)
  apart_if_fewer(
    site,
    together,
    groups,
    limits,
    part => together_or_by_closer_angles(site, part, limits),
  )
}

// Divides each cluster of each group by itself, and takes that if it has fewer arrays.
fn apart_if_fewer(
  site: Layout,
  take together: Division,
  groups: [List<Size>],
  limits: Limits,
  divide: fn([Size]) -> Division,
) -> Division {
  if groups.size == 1 { return together }

  // Each part takes an array, so this rules out angles that only vary at random.
  parts = groups.flat_map(group => clusters(site, group, limits))
  if parts.size >= array_count(together) { return together }
  apart = parts.flat_map(part => divide(part))
  if array_count(apart) < array_count(together) { apart } else { together }
}

fn along_best_frame(site: Layout, members: [Size], limits: Limits) -> Division {
  frames = stated_frames(site, members) + fitted_frames(site, members, limits)
  var best = along_frame(site, members, frames[0], limits)
  for frame in frames[1..] {
    if array_count(best) == 1 { break }
    divided = along_frame(site, members, frame, limits)
    if array_count(divided) < array_count(best) { best = divided }
  }

  best
}

// The ways that the design says these panels' rows may run. A long row looks crooked if the azimuth
// is even slightly off, and either the panels' or the face's may be.
fn stated_frames(site: Layout, members: [Size]) -> List<Slope> {
  slope = typical_slope(site, members)
  face_azimuth = site.faces[site.panels[members[0]].face].slope.azimuth
  turn = slopes.turn_between(slope.azimuth, face_azimuth)
  if turn == 0.0 or not slopes.is_within_tolerance(turn) { return [slope] }
  [Slope { ..slope, azimuth: face_azimuth }, slope]
}

// The ways that the rows and the columns are seen to run, since an export may round its azimuths.
fn fitted_frames(site: Layout, members: [Size], limits: Limits) -> List<Slope> {
  slope = typical_slope(site, members)
  centers = members.map(at => slope.locate(site.panels[at].center))
  slope.fitted_to(grids.course(centers, extent_of(site, members), limits))
}

fn typical_slope(site: Layout, members: [Size]) -> Slope {
  slopes.typical(members.map(at => site.panels[at].slope))
}

fn along_frame(site: Layout, members: [Size], frame: Slope, limits: Limits) -> Division {
  // Sorting makes the grids the same whatever order the export lists the panels in.
  located = members
    .map(at => (frame.locate(site.panels[at].center), at))
    .sorted_by(((center, _)) => (-center.y, center.x))
  blocks.find(located.map(entry => entry.0), extent_of(site, members), limits).map(grid => {
    first = located[grid[0].members[0]].1
    grid.map(
      block => array_of(site, frame, block.members.map(at => located[at].1), block.columns, first)
    )
  })
}

fn array_of(site: Layout, frame: Slope, members: [Size], columns: Int, grid: Size) -> Array {
  first = site.panels[members[0]]
  Array {
    face: first.face,
    model: first.model,
    orientation: first.orientation,
    slope: typical_slope(site, members),
    frame,
    rows: members.size / columns,
    columns,
    members,
    grid,
    offset: offset_of(site, members, columns, frame),
  }
}

// The frame that an array was found in may suit its face or its neighbors better than itself, so
// this takes whichever way it's straightest.
fn offset_of(site: Layout, members: [Size], columns: Int, found_in: Slope) -> Int {
  var frames = stated_frames(site, members)
  frames.push_unique(found_in)
  offsets = frames.map(frame => {
    grids.worst_offset(members.map(at => frame.locate(site.panels[at].center)), columns)
  })

  offsets.min() else panic("there's a frame")
}

// The size of each of these panels, which are of one kind.
fn extent_of(site: Layout, members: [Size]) -> Extent {
  sample = site.panels[members[0]]
  layout.extent(site.models[sample.model], sample.orientation)
}

fn listing_order(site: Layout, array: Array) -> (Int, Int, Int) {
  first = site.faces[array.face].slope.locate(site.panels[array.members[0]].center)
  (array.face, first.x, -first.y)
}

fn array_count(divided: Division) -> Int { divided.sum(grid => grid.size) }
