import random
import ./samples { points }

const size = Extent { across: 1000, up: 1700 }
const limits = Limits { tolerance: 50, max_gap: 150 }

// How many panels each grid has.
fn counts(centers: [(Int, Int)], allowed: Limits = limits) -> List<Int> {
  find(points(centers), size, allowed).map(grid => grid.size)
}

expect counts([]).is_empty()

test "neighbors may be as far apart as the widest gap, and no farther" {
  expect counts([(0, 0), (1150, 0)]) == [2] and counts([(0, 0), (1151, 0)]) == [1, 1]
  expect counts([(0, 0), (0, 1850)]) == [2] and counts([(0, 0), (0, 1851)]) == [1, 1]
}

test "neighbors may be out of line by the tolerance, and no more" {
  expect counts([(0, 0), (1020, 50)]) == [2] and counts([(0, 0), (1020, 51)]) == [1, 1]
  expect counts([(0, 0), (-50, 1720)]) == [2] and counts([(0, 0), (-51, 1720)]) == [1, 1]
}

test "rows that are laid like bricks aren't one grid" {
  expect counts([(0, 0), (1020, 0), (510, 1720), (1530, 1720)]) == [2, 2]
}

test "small steps don't add up to a crooked row" {
  expect counts([(0, 0), (1020, 20), (2040, 40), (3060, 60), (4080, 80)]) == [3, 2]
}

test "two centers never share a cell" { expect counts([(0, 0), (1020, 0), (1020, 0)]) == [2, 1] }

test "a grid is found whole, wherever it is and however its panels are nudged" (seed: u32) {
  var rng = random.new(seed), cells = List<Cell>()
  for row in 0..4 {
    for column in 0..6 {
      if (row, column) != (1, 2) { cells.push(Cell { row, column }) }
    }
  }

  rng.shuffle(edit cells)
  var centers = List<Point>()
  left = rng.between(-9000, 9000)
  for cell in cells {
    x = left + cell.column * 1020 + rng.between(-25, 25)
    centers.push(Point { x, y: 3000 - cell.row * 1720 + rng.between(-25, 25) })
  }

  grids = find(centers, size, limits)
  expect grids.size == 1 and grids[0].size == cells.size
  for cell, at in grids[0] { expect cells[0].moved(cell.row, cell.column) == cells[at] }
}

test "however wide a gap is allowed, an empty position isn't taken for one" {
  generous = Limits { ..limits, max_gap: 5000 }
  expect counts([(0, 0), (2040, 0)], generous) == [1, 1]
  expect counts([(0, 0), (0, 3440)], generous) == [1, 1]
  expect counts([(0, 0), (1750, 0)], generous) == [2]
  expect counts([(0, 0), (1751, 0)], generous) == [1, 1]
}

test "a gap that's too wide can't get into a grid by way of another neighbor" {
  expect counts([(0, 0), (1150, 0), (0, -1720), (1190, -1720)]) == [3, 1]
}

test "however far out of line a row may be, the next row isn't taken for it" {
  generous = Limits { ..limits, tolerance: 5000 }
  expect counts([(0, 0), (1020, 1720)], generous) == [1, 1]
  expect counts([(0, 0), (1020, 849)], generous) == [2]
  expect counts([(0, 0), (1020, 850)], generous) == [1, 1]
  expect counts([(0, 0), (499, 1720)], generous) == [2]
  expect counts([(0, 0), (500, 1720)], generous) == [1, 1]
  expect counts([(0, 0), (1020, 500), (2040, 1000)], generous) == [2, 1]
  expect counts([(0, 0), (1020, 0), (0, 1720), (1020, 1720)], generous) == [4]
}
