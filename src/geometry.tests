import ./samples { points }

test "the notch of an L is outside it, whichever way it's drawn" {
  var outline = points([(0, 0), (20, 0), (20, 10), (10, 10), (10, 20), (0, 20)])
  if each(false, true) { outline.reverse() }
  expect encloses(outline, Point { x: 5, y: 10 }) and encloses(outline, Point { x: 15, y: 5 })
  expect not encloses(outline, Point { x: 15, y: 15 })
  expect not encloses(outline, Point { x: -5, y: 10 })
}

test "a point on a hip is on just one of its two faces" {
  point = Point { x: 5, y: 5 }
  expect encloses(points([(0, 0), (10, 0), (10, 10)]), point)
    != encloses(points([(0, 0), (10, 10), (0, 10)]), point)
}

test "only the points of a side touch it, and not those beside it or past its end" {
  outline = points([(0, 0), (10, 0), (10, 10)])
  expect points([(5, 5), (5, 0), (10, 10)]).all(point => touches(outline, point))
  expect not points([(5, 6), (6, 5), (11, 11), (-1, 0)]).any(point => touches(outline, point))
}
