import random

fn shape(picture: Str) -> Set<Cell> {
  var cells = Set<Cell>()
  for row, line in picture.split('/').list() {
    for column, mark in line.bytes {
      if mark == '#' { cells.add(Cell { row, column }) }
    }
  }

  cells
}

fn sizes(picture: Str) -> Text {
  divide(shape(picture)).map(each_one => "{each_one.rows}x{each_one.columns}").join(" ")
}

expect sizes("") == ""
expect sizes("###/###") == "2x3"
expect sizes("#./.#") == "1x1 1x1"

// Around a chimney, the cuts follow the rows.
expect sizes("#####/##.##/#####") == "1x5 1x2 1x2 1x5"

// Here, cutting along the rows would make five.
expect sizes("#.#/###/#.#") == "3x1 3x1 1x1"

// Here, taking the largest rectangle first would make four.
expect sizes(".###./####./.####").split(' ').count() == 3

// A slow model, on a board of side 5 with a bit for each cell. The first cell left has to be some
// rectangle's top left one, so it tries each such rectangle.
fn fewest(board: Int, edit known: Map<Int, Int>) -> Int {
  if board == 0 { return 0 }
  if known.get(board) is some(count) { return count }
  var first = 0, best = 25
  while (board & (1 << first)) == 0 { first += 1 }
  for columns in 1..=(5 - first % 5) {
    var covered = 0
    for row in 0..(5 - first / 5) {
      covered |= ((1 << columns) - 1) << (first + 5 * row)
      if (board & covered) != covered { break }
      best = min(best, 1 + fewest(board - covered, edit known))
    }
  }

  known[board] = best
  best
}

fn expect_best_division(board: Int) {
  var cells = Set<Cell>(), known = Map<Int, Int>()
  for bit in 0..25 {
    if (board & (1 << bit)) != 0 { cells.add(Cell { row: bit / 5 - 2, column: bit % 5 - 2 }) }
  }

  rectangles = divide(cells)
  covered = rectangles.flat_map(rectangle => rectangle.cells())
  expect covered.size == cells.size and Set.of(covered) == cells
  expect rectangles.size == fewest(board, edit known)
}

test "every shape within 3 by 4 is covered exactly, by the fewest rectangles" {
  for bits in 0..4096 {
    expect_best_division((bits % 16) | ((bits / 16 % 16) << 5) | ((bits / 256) << 10))
  }
}

test "so is a 5 by 5 shape with holes" (seed: u32) {
  var rng = random.new(seed), board = (1 << 25) - 1
  for _ in 0..rng.below(12) { board &= ~(1 << rng.below(25)) }
  expect_best_division(board)
}
