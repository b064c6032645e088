# Notes

## Open questions about the spec
- **Which design tool, and which portal?** The spec names neither, so both formats are this
  program's own. A real export or portal will need a small converter.
- **Does the export say which face a panel is on?** The spec lists only position, tilt and wiring, so
  the face is worked out from those. A panel may name its face where that isn't enough.
- **Is an impossible design a "detail the form can't express"?** It's taken not to be. A panel that's
  on no roof, two panels in one place and wiring that loops are refused, since records made from them
  would be false.

## Rules that must always hold
1. Every panel is in exactly one array.
2. No array has an empty position: rows times columns is the number of panels that are really there.
3. Panels on different roof faces, or of different models, never share an array.
4. The watts on the permit add up to exactly the panels' rated watts.
5. A clearance on the permit is never more than the real one.
6. A grid of panels is divided into as few rectangles as it can be.
7. Every panel is counted in exactly one string, or else the clerk is told that it isn't wired.
