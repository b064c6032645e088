import random
import ./arrays
import ./roofs

test "on any roof, skipping pairs gives what measuring them all would" (seed: u32) {
  var rng = random.new(seed)
  site = layout.of(roofs.draw(edit rng))
  if site.panels.is_empty() { return }
  (face, members) = (site.faces[0], arrays.positions(site.panels.size))
  outlines = face.obstructions.map(obstruction => gaps.sides(obstruction.outline))
  for lines in outlines + face.edges.map(edge => [edge.line]) {
    measured = site.panels.map(panel => {
      lines.map(line => max(gaps.between(panel.footprint, line, panel.slack), 0)).min()
        else panic("there's a line")
    })

    expect max(least(site.panels, members, lines), 0) == measured.min()

    // One panel has just what's needed, or a micrometer less.
    needed = max(measured[rng.below(measured.size)] + rng.below(2), 1)
    expect too_near(site.panels, members, lines, needed)
      == members.filter(at => measured[at] < needed)
  }
}
