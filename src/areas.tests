import random
import ./design { Position }
import ./geometry { Point }
import ./roof_model
import ./roofs
import ./samples { box, points }

fn doubled_of(outlines: [List<(Int, Int)>]) -> i128 {
  doubled(outlines.map(corners => regions.of_face(points(corners))))
}

test "an outline's area is exact, whichever way it runs, and however large it is" {
  far = each(7, 10_000_000_000)
  var triangle: List<(Int, Int)> = [(-far, -far), (far, 1 - far), (0, far)]
  if each(false, true) { triangle.reverse() }
  expect doubled_of([triangle]) == i128(far) * (4 * far - 1)
}

test "overlaps count once" {
  expect doubled_of([box(0, 0, 10, 10), box(0, 0, 10, 10), box(2, 2, 5, 5)]) == 200
  expect doubled_of([box(0, 0, 10, 10), box(5, 5, 15, 15), box(0, 10, 5, 15)]) == 400
  expect doubled_of([box(0, 0, 20, 20), [(0, 10), (20, 10), (10, 30)]]) == 900
}

test "sides that cross between two micrometers lose a sliver" {
  expect 220 <= doubled_of([box(0, 0, 10, 10), [(0, 5), (10, 5), (5, 15)]]) <= 225
}

test "a hole isn't inside, unless something else fills it" {
  hole = box(3, 3, 6, 6)
  holed = box(0, 0, 10, 10) + [(0, 0)] + each(hole, [hole[0]] + hole[1..].reversed()) + [hole[0]]
  expect doubled_of([holed]) == 182 and doubled_of([holed, hole]) == 200
}

test "both lobes of a figure of eight are inside, even if only one pass has a corner at its waist" {
  expect doubled_of([[(0, 0), (2, 2), (4, 4), (4, 0), (2, 2), (0, 4)]]) == 16
  expect doubled_of([[(0, 0), (4, 4), (4, 0), (2, 2), (0, 4)]]) == 16
}

expect doubled_of([]) == 0 and doubled_of([[(0, 0), (4, 4), (2, 2)]]) == 0

// Each crossing may lose a sliver that's a micrometer wide, and as tall as its sides rise in that.
fn expect_as_modeled(outlines: [List<Position>]) {
  plans = outlines.map(corners => {
    regions.of_face(corners.map(corner => Point { x: corner.x.units, y: corner.y.units }))
  })

  sides = plans.flat_map(plan => plan.border).filter(side => side.from.x < side.to.x)
  slopes = sides.sum(side => (side.to.y - side.from.y).abs().ceil_div(side.to.x - side.from.x) + 1)
  truth = roof_model.area_inside(outlines.map(corners => samples.level_face("any", corners)))
  lost = truth - F64(doubled(plans)) / 2.0

  // The model's floats are off by a share of the whole design's size, even if it has no area.
  whole = regions.Bounds.around(plans.flat_map(plan => plan.corners))
  model_error = F64(whole.east - whole.west + whole.north - whole.south).powi(2) * 1e-14
  expect -model_error <= lost <= F64(slopes * sides.size) + model_error
}

test "outlines that touch themselves, and share sides and corners, have the model's area" (
  seed: u32,
) {
  var rng = random.new(seed)
  outlines = List.filled_by(rng.between(1, 4), _ => roofs.draw_on_lattice(edit rng))
  expect_as_modeled(outlines)
}

// Here many sides cross within one micrometer, so a slip in the doubt isn't lost in the whole.
test "outlines of a few micrometers never have more than the model's area" (seed: u32) {
  var rng = random.new(seed)
  (width, height) = (rng.between(1, 5), rng.between(1, 50))
  outlines = List.filled_by(rng.between(2, 5), _ => {
    (east, north) = (rng.below(4), rng.below(40))
    roofs.draw_on_lattice(edit rng).map(corner => Position {
      x: design.Millimeters.units(corner.x.units / 1_000_000 * width + east),
      y: design.Millimeters.units(corner.y.units / 1_000_000 * height + north),
    })
  })

  expect_as_modeled(outlines)
}

fn building(seed: u32) -> List<List<Position>> {
  var rng = random.new(seed)
  roofs.draw_building(edit rng).faces.map(face => {
    face.outline.map(corner => Position { x: corner.x, y: corner.y })
  })
}

test "any building has the model's area" (seed: u32) { expect_as_modeled(building(seed)) }

test "so has one with a side that runs within a few micrometers of north" {
  expect_as_modeled(building(3_834_469_840))
}
