import ./samples { points }

const size = Extent { across: 1000, up: 1700 }
const limits = Limits { tolerance: 50, max_gap: 150 }

// Each grid's blocks, as their members and their count of columns.
fn summary(centers: [(Int, Int)]) -> Text {
  found = find(points(centers), size, limits)
  "{found.map(grid => grid.map(block => (block.members, block.columns)))}"
}

expect summary([]) == "[]"

test "a row isn't broken up because its first panel lines up with the row above" {
  expect summary([(0, 0), (1020, 0), (2040, 0), (0, -1720), (1100, -1720), (2200, -1720)])
    == "[[([0, 1, 2], 3), ([3, 4, 5], 3)]]"
}

test "nor is a column, and a block of columns is still listed in reading order" {
  centers = [(0, 0), (1020, 0), (2040, 0), (0, -1720), (1020, -1720), (2040, -1800)]
  expect summary(centers + [(0, -3440), (1020, -3440), (2040, -3600)])
    == "[[([0, 1, 3, 4, 6, 7], 2), ([2, 5, 8], 1)]]"
}
