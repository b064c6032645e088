// Finds the points that are near another, without looking at them all.
import ./geometry { Point }

pub type Nearby { reach: Int, squares: Map<(Int, Int), List<Size>> } where reach >= 1

pub fn Nearby.new(points: [Point], reach: Int) -> Nearby {
  require reach >= 1

  var squares = Map<(Int, Int), List<Size>>()
  for at, point in points { squares.get_or_insert(square_of(point, reach), []).push(at) }
  Nearby { reach, squares }
}

fn square_of(point: Point, side: Int) -> (Int, Int) {
  (point.x.floor_div(side), point.y.floor_div(side))
}

// The positions of all the points within reach of `point` both ways, and of some that are farther.
pub fn Nearby.around(self, point: Point) -> List<Size> {
  (middle_x, middle_y) = square_of(point, @reach)
  var found = List<Size>()
  for x in (middle_x - 1)..=(middle_x + 1) {
    for y in (middle_y - 1)..=(middle_y + 1) {
      if @squares.get((x, y)) is some(square) { found.extend(square) }
    }
  }

  found
}

// Groups the items so that those within reach of each other, both ways, are together.
pub fn clusters(items: [Size], reach: Int, point_of: fn(Size) -> Point) -> List<List<Size>> {
  groups = linked(items.map(item => point_of(item)), reach, (from, to) => {
    max((to.x - from.x).abs(), (to.y - from.y).abs()) <= reach
  })

  groups.map(group => group.map(at => items[at]))
}

// Groups the points' positions so that linked ones are together. No link is longer than `reach`.
pub fn linked(points: [Point], reach: Int, is_link: fn(Point, Point) -> Bool) -> List<List<Size>> {
  near = Nearby(points, reach)
  var is_taken = List.filled(points.size, false), found = List<List<Size>>()
  for seed in 0..points.size {
    if is_taken[seed] { continue }
    is_taken[seed] = true
    var group = List<Size>(), waiting: List<Size> = [seed]
    while waiting.pop() is some(at) {
      group.push(at)
      for other in near.around(points[at]) {
        if is_taken[other] or not is_link(points[at], points[other]) { continue }
        is_taken[other] = true
        waiting.push(other)
      }
    }

    found.push(group)
  }

  found
}
