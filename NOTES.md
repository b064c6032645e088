# Notes

## Rules that must always hold
1. Every panel is in exactly one array.
2. No array has an empty position: rows times columns is the number of panels that are really there.
3. Panels on different roof faces, or of different models, never share an array.
4. The watts on the permit add up to exactly the panels' rated watts.
5. No distance on the permit is more than the real one, whether it's to an edge or to an obstruction,
   and whichever face lists that obstruction.
6. A grid of panels is divided into as few rectangles as it can be.
7. Every panel is counted in exactly one string, or else the clerk is told that it isn't wired.
8. If a panel overlaps another face, or an obstruction that counts on its face, the details name
   that panel.
9. A round obstruction counts in every detail and check where one with an outline would.
10. No fire access check passes if the real distance is less than it needs. For a pathway, one whole
    side has to be that far from all the face's panels and obstructions.
11. The share of the roof that's covered is never understated.
12. Giving rules changes nothing else on the permit.
13. With rules, the exit code is 0 only if every check passes.

## Other rules

### What's refused
- An impossible design is refused, and isn't listed as a detail. That's one with a panel that's on no
  roof, or with two panels on a face that overlap by more than the tolerance or by more than half. So
  is one with wiring that loops, two wires into one panel, or a wire to an unknown panel.
- A design is also refused for an unknown name, or a repeated id of a model, a face or a panel. A
  `null` for an obstruction's `outline`, `x`, `y` or `diameter` is refused, and isn't taken as left
  out. Only the first fault is reported.
- However slightly an outline crosses itself, it's refused, even if it's an obstruction's or its face
  has no panels. If it crosses itself only at a corner, both its lobes are roof.
- The rules are read before the design, so wrong rules exit with 2 even if the design would be
  refused. In the rules, a `null` or a name that's given twice is a wrong value.

### Faces
- A center that's right on an outline counts as over that face. On the line between two faces that
  suit it equally, a panel is on the one to the east, or to the north of a line that runs east.
- Where a face's outline runs back along itself, as in a slit or a spike, it has no area, so it
  overlaps nothing there.
- A face with no panels isn't listed.

### Arrays
- Angles within 2 degrees count as the same. An array's record gives its panels' median angles.
- `--tolerance` and `--max-gap` each allow 0.02 mm more than they say, for the rounding of positions.
  Whatever they say, a gap wider than three quarters of a panel parts two arrays, and panels that are
  out of line by half a panel aren't in one row or column.
- Rows are sought along the median angles of the panels that are near each other, and along the
  face's azimuth if that's alike. Since an azimuth may be rounded, they're also sought the way that
  the panels stand, up to half a degree from the median. Panels elsewhere on the face make no
  difference.
- Neighboring blocks whose angles differ slightly are also tried apart, the panels of each azimuth are
  also tried alone, and the way with fewest arrays is taken. So full blocks that don't overlap, each at
  one azimuth of its own, take no more arrays together than alone, however near they are.
- Where neighbors' angles span more than 2 degrees, they're parted at the widest step between angles.
  There, and where a block's rows run none of the ways above, the number of arrays may not be the
  smallest possible.
- A grid grows from its highest panel, and a panel that doesn't fit goes to another grid. Where
  touching panels make several grids, they're also tried as whole rows and as whole columns, and if
  that takes fewer arrays, those are listed as one grid. So blocks that are stacked, or side by side,
  take no more arrays than there are blocks. Where other offsets pass the tolerance, the number of
  arrays needn't be the smallest possible.
- Of equally few rectangles, those that follow the rows are chosen.
- Rows run from the top of the slope down, and columns from the left of someone who faces it.
- How far an array is out of line is measured along its own azimuth, its face's if that's alike, and
  the direction that its rows were found in. The least of those is given.
- The order of the export's panels doesn't change the permit.

### Clearances
- A clearance is the shortest distance along the roof from any real panel of the array, and not from
  its tidied grid. For a panel on a rack, it's from the roof that's directly beneath the panel.
- Where a roof or an edge is at an angle, a clearance that's barely above a whole number may be given
  as the number below. The margin is a few micrometers, and 1 more for each 10 m of the edge or of
  the clearance.
- An edge of no length has a clearance and a setback like any other.

### Obstructions
- Two obstructions have the same outline if they have the same corners, to the micrometer, and the
  same sides, though one may start at another corner, repeat one or run the other way. That goes for
  an obstruction and a face too. A round one only has the same outline as another with its center and
  diameter. An obstruction from another face doesn't count if this face already has one with its id
  and outline.
- A face's own obstructions come first, and then other faces', each in the design's order. That goes
  for the details, and for those that may block a pathway, which are named even if one is under a
  panel or two share an id.
- Whether an obstruction reaches past its face, or overlaps another, is measured from above. Its
  distance is along the panels' roof, as if that went on under all of it.
- Along a pitched roof, a round obstruction is an oval that's longer up the slope. Distances from that
  rim may be up to a millimeter short.
- An obstruction with no width counts like any other.

### Wiring and details
- A wiring group is the strings that end at one input and have as many panels of each model.
- A panel that hangs over an edge, covers an obstruction or is wired to nothing is listed as a detail,
  and so is a string with no input. An overlap of under 1 mm, an offset of under 5 mm and a turn of
  under half a degree aren't listed.
- Panels that overlap another face have one detail for each pair of faces, in the design's order,
  straight after the overhangs. They aren't refused, even if they overlap that face's panels. The
  overlap is measured along the panel's own roof, as an overhang is.
- The tables round angles to the nearest tenth of a degree, and the JSON has them in full. Both drop
  a percentage's final ".0".

### Fire access
- A hole that's cut out of a face isn't roof, unless another face fills it. Panels on a roof with no
  area cover 100% of it.
- Each panel counts in full toward the coverage, even where it's under a dormer's panels or hangs over
  an edge.
- Coverage that's exactly a tenth of a percent is given as that if the panels are level and no
  slanted edge crosses another face's. Otherwise there's doubt, and it may be a tenth more.
- For a pathway, an edge of no length is as if it weren't there, so a face whose only ridge has no
  length has no ridge.
- A ridge isn't low if one end is just level with the highest panel's center, to the micrometer. Where
  an eave meets a ridge that isn't low, there's no side between them.
- On a face with no ridge, a corner that's just 50 mm below the highest is part of the top. A side may
  start at either end of an eave, if that end is below the top, and it needn't climb all the way. A
  run that meets another eave before the top isn't a side.
