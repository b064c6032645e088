import random
import ./roofs
import ./lists

test "on any roof, skipping pairs gives what measuring them all would" (seed: u32) {
  var rng = random.new(seed)
  site = layout.of(roofs.draw(edit rng))
  if site.panels.is_empty() { return }
  (face, members) = (site.faces[0], lists.positions(site.panels.size))
  outlines = face.obstructions.map(obstruction => obstruction.outline.convex_parts())
  straight = outlines + face.edges.map(edge => [Figure.straight(edge.line)])
  ovals = face.edges.map(edge => {
    across = rng.between(5000, 5_000_000)
    Figure.round(gaps.Oval { center: edge.line[0], across, up: across + rng.below(across * 4) })
  })

  for figures in straight + [ovals, ovals + straight[0]] {
    measured = site.panels.map(panel => {
      figures
          .map(figure => max(gaps.to_figure(panel.footprint.shape, figure, panel.slack), 0))
          .min()
        else panic("there's a figure")
    })

    expect max(least(site.panels, members, figures), 0) == measured.min()

    // One panel has just what's needed, or a micrometer less.
    needed = max(measured[rng.below(measured.size)] + rng.below(2), 1)
    expect too_near(site.panels, members, figures, needed)
      == members.filter(at => measured[at] < needed)
  }
}

test "on any roof, it finds just the panels that overlap an edge by some depth" (seed: u32) {
  var rng = random.new(seed)
  site = layout.of(roofs.draw(edit rng))
  if site.panels.is_empty() { return }
  (edges, members) = (site.faces[0].edges, lists.positions(site.panels.size))
  measured = site.panels.map(panel => {
    edges.map(edge => gaps.between(panel.footprint.shape, edge.line, panel.slack)).min()
      else panic("there's an edge")
  })

  for gap in measured.filter(each => each < 0) {
    needed = gap + rng.below(2)
    expect too_near(site.panels, members, edges.map(edge => Figure.straight(edge.line)), needed)
      == members.filter(at => measured[at] < needed)
  }
}
