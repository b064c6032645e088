# Notes

## Open questions about the spec
- On a face whose ridges are all low, may a side run along a low ridge? The ticket says that a low ridge
  is part of a side, but also that the rule for a face with no ridge stays as it is, and that rule allows
  only rakes, hips and valleys. For now it may not, which is the safer reading. So beside a shed roof's
  wing, a pathway that's really clear can fail, or be `unchecked`.

## Rules that must always hold
1. Every panel is in exactly one array.
2. No array has an empty position: rows times columns is the number of panels that are really there.
3. Panels on different roof faces, or of different models, never share an array.
4. The watts on the permit add up to exactly the panels' rated watts.
5. A clearance on the permit is never more than the real one.
6. A grid of panels is divided into as few rectangles as it can be.
7. Every panel is counted in exactly one string, or else the clerk is told that it isn't wired.
8. If a panel overlaps another face, or an obstruction that counts on its face, the details name
   that panel.
9. A distance to an obstruction is never more than the real one, whichever face lists it.
10. No fire access check passes if the real distance is less than it needs.
11. The share of the roof that's covered is never understated.
12. Giving rules changes nothing else on the permit.
13. A round obstruction counts in every detail and check where one with an outline would.
14. No pathway passes unless one whole side is as far as it needs from all the face's panels and
    obstructions.
15. With rules, the exit code is 0 only if every check passes.

## Other rules
- The design's format and the permit's are both this program's own, so a real export or portal needs
  a small converter.
- An impossible design is refused, and isn't listed as a detail: a panel that's on no roof, two
  panels in one place on a face, or wiring that loops.
- A panel's face is worked out from its position and tilt, unless it names one.
- A panel is on the face beneath its center. If several are, it's on the one that it lies flat on.
  A center that's right on an outline counts as over that face. On the line between two faces that
  suit it equally, it's on the one to the east, or to the north of a line that runs east.
- Angles within 2 degrees count as the same. An array's panels share a tilt, an azimuth and an
  orientation, and its record gives the median angles.
- The tables round angles to the nearest tenth of a degree, and the JSON has them in full.
- `--tolerance` and `--max-gap` each allow 0.02 mm more than they say, for the rounding of positions.
- A gap wider than three quarters of a panel parts two arrays, whatever `--max-gap` says.
- Panels that are out of line by half a panel aren't in one row or column, whatever `--tolerance`
  says.
- Rows are sought along the median angles of the panels that are near each other, and along the
  face's azimuth if that's alike. Since an azimuth may be rounded, they're also sought the way that
  the panels stand, up to half a degree from the median. Neighboring blocks whose angles differ
  slightly are also tried apart, and the way with fewest arrays is taken. Panels elsewhere on the
  face make no difference.
- The panels of each azimuth are also tried as if they were alone. So full blocks that don't overlap,
  each at one azimuth of its own, take no more arrays together than alone, however near they are.
- Where neighbors' angles span more than 2 degrees, they're parted at the widest step between angles.
  There, and where a block's rows run none of the ways above, the number of arrays may not be the
  smallest possible.
- A grid grows from its highest panel, and a panel that doesn't fit goes to another grid. Where
  touching panels make several grids, they're also tried as whole rows and as whole columns, and if
  that takes fewer arrays, those are listed as one grid. So blocks that are stacked, or side by side,
  take no more arrays than there are blocks. Where other offsets pass the tolerance, "few" arrays
  will do, and their number needn't be the smallest possible.
- How far an array is out of line is measured along its own azimuth, its face's if that's alike, and
  the direction that its rows were found in. The least of those is given.
- Of equally few rectangles, those that follow the rows are chosen.
- Rows run from the top of the slope down, and columns from the left of someone who faces it.
- The order of the export's panels doesn't change the permit. A face with no panels isn't listed.
- A clearance is the shortest distance along the roof from any real panel of the array, and not from
  its tidied grid. For a panel on a rack, it's from the roof that's directly beneath the panel.
- Where a roof or an edge is at an angle, a clearance that's barely above a whole number may be given
  as the number below. The margin is a few micrometers, and 1 more for each 10 m of the edge or of
  the clearance.
- Only a face's own edges count for its clearances, so a dormer has to be cut out of the face around
  it, or listed as an obstruction, to get a distance.
- Panels that overlap another face have one detail for each pair of faces, in the design's order,
  straight after the overhangs. They aren't refused, even if they overlap that face's panels. The
  overlap is measured along the panel's own roof, as an overhang is.
- Another face's obstructions are told after a face's own, in the design's order. Whether one reaches
  past its face, or overlaps another, is measured from above, and under 1 mm is ignored. Its distance
  is along the panels' roof, as if that went on under all of it.
- An obstruction from another face isn't told if this face already has one with its id and outline,
  even if that starts at another corner or runs the other way.
- Two round obstructions have the same outline if their centers and diameters are the same. A round
  one never has the same outline as a face, or as an obstruction with corners.
- A round obstruction is a circle seen from above, so along a pitched roof it's an oval that's longer
  up the slope. Distances are from that rim. They may be up to a millimeter short, but never long.
- A `null` for an obstruction's `outline`, `x`, `y` or `diameter` is refused, and isn't taken as left
  out.
- An obstruction doesn't count on another face that has the very same outline: the same corners, to
  the micrometer, and the same sides. It may start at another corner, repeat one or run the other
  way. On the face that lists it, it always counts.
- Where a face's outline runs back along itself, as in a slit or a spike, it has no area, so it
  overlaps nothing there. An obstruction with no width still counts.
- A panel that hangs over an edge or covers an obstruction is listed as a detail, and isn't refused.
  An overlap of under 1 mm, an offset of under 5 mm and a turn of under half a degree aren't listed.
- Two panels on a face are refused if they overlap by more than the tolerance, or by more than half.
- An outline is refused if two of its edges cross at a point that's inside both, however slightly.
  That goes for obstructions too, and for faces with no panels. One that only touches itself is
  accepted. So is one that crosses itself only at a corner, and both its lobes are roof.
- A wiring group is the strings that end at one input and have as many panels of each model.
- A panel that's wired to nothing, and a string with no input, are listed as details. A loop, two
  wires into one panel, and a wire to an unknown panel are refused.
- Unknown names in the design are refused, as are repeated ids of models, faces or panels. Only the
  first fault is reported.
- The rules are read before the design, so wrong rules exit with 2 even if the design would be
  refused. A `null`, or a name that's given twice, is a wrong value.
- A hole that's cut out of a face isn't roof, unless another face fills it. Panels on a roof with no
  area cover 100% of it.
- Each panel counts in full toward the coverage, even where it's under a dormer's panels or hangs over
  an edge.
- Coverage that's exactly a tenth of a percent is given as that if the panels are level and no
  slanted edge crosses another face's. Otherwise there's doubt, and it may be a tenth more.
- The JSON's percentage drops a final ".0", as the text's do.
- An edge of no length still has its setback, as it has its clearance. For a pathway it's as if it
  weren't there, so a face whose only ridge has no length has no ridge.
- Where an eave meets a ridge that isn't low, there's no side between them.
- A ridge isn't low if one end is just level with the highest panel's center, to the micrometer.
- On a face with no ridge, a corner that's just 50 mm below the highest is part of the top. A side may
  start at either end of an eave, if that end is below the top, and it needn't climb all the way. A
  run that meets a wall, a parapet, a low ridge or an eave before the top isn't a side.
- Only a check that fails names panels.
- The obstructions that may block a pathway are named with the face's own first, and then other faces',
  each in the design's order, even if one is under a panel. Two that share an id are both named.
