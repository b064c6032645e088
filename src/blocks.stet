// Divides panels of one size into few full rectangles, given their centers on a slope.
import ./geometry { Point }
import ./grids { Draft, Extent, Grid, Limits }
import ./nearby { Nearby }
import ./rectangles { Cell }

// Its members are positions in the list of centers, in reading order.
pub data Block { members: List<Size>, columns: Int }

// Part of a row from left to right, or of a column from the top down.
type Line = List<Size>

table Direction | step: Cell {
  right         | Cell { row: 0, column: 1 }
  down          | Cell { row: 1, column: 0 }
}

// Returns the blocks that each grid is divided into. The centers come from the highest down.
pub fn find(centers: [Point], size: Extent, limits: Limits) -> List<List<Block>> {
  patches = nearby.linked(centers, limits.reach(size), (from, to) => {
    grids.step_between(from, to, size, limits) is not none
  })

  patches.flat_map(patch => {
    members = patch.sorted()
    divide_patch(members.map(at => centers[at]), size, limits).map(grid => {
      grid.map(block => Block { ..block, members: block.members.map(at => members[at]) })
    })
  })
}

// A patch's panels are linked from neighbor to neighbor. If they aren't all in line, the first grid
// takes any panels of the next that happen to fit, and may leave scraps. So this also tries keeping
// rows whole, and keeping columns whole.
fn divide_patch(centers: [Point], size: Extent, limits: Limits) -> List<List<Block>> {
  grown = grids.find(centers, size, limits).map(grid => blocks_of(grid))
  if grown.size == 1 { return grown }
  by_rows = stack_rows(centers, size, limits)
  by_columns = line_up_columns(centers, size, limits)
  whole_lines = if by_rows.size <= by_columns.size { by_rows } else { by_columns }
  if whole_lines.size < grown.sum(grid => grid.size) { [whole_lines] } else { grown }
}

fn blocks_of(grid: Grid) -> List<Block> {
  rectangles.divide(Set.of(grid.keys())).map(rectangle => Block {
    members: rectangle.cells().map(cell => {
      grid.get(cell) else panic("a rectangle covers only filled cells")
    }),
    columns: rectangle.columns,
  })
}

fn stack_rows(centers: [Point], size: Extent, limits: Limits) -> List<Block> {
  chains(lines(:right, centers, size, limits), :down, centers, size, limits).map(rows => {
    Block { members: rows.flat_map(row => row), columns: rows[0].size }
  })
}

fn line_up_columns(centers: [Point], size: Extent, limits: Limits) -> List<Block> {
  chains(lines(:down, centers, size, limits), :right, centers, size, limits).map(columns => Block {
    members: List.filled_by(columns.size * columns[0].size, at => {
      columns[at % columns.size][at / columns.size]
    }),
    columns: columns.size,
  })
}

// Puts each panel in one straight line that runs in this direction.
fn lines(direction: Direction, centers: [Point], size: Extent, limits: Limits) -> List<Line> {
  singles: List<Line> = List.filled_by(centers.size, at => [at])
  chains(singles, direction, centers, size, limits).map(chain => chain.flat_map(single => single))
}

// Puts each line, which runs across the direction, in one chain. A chain goes on in the direction
// for as long as the next line is as long as its first, and all of that line fits.
fn chains(
  given: [Line],
  direction: Direction,
  centers: [Point],
  size: Extent,
  limits: Limits,
) -> List<List<Line>> {
  in_order = given.sorted_by(line => direction.progress(centers[line[0]]))
  starts = in_order.map(line => centers[line[0]])
  near = Nearby(starts, limits.reach(size))
  var is_taken = List.filled(starts.size, false), found = List<List<Line>>()
  for first in 0..starts.size {
    if is_taken[first] { continue }
    var draft = Draft.new(), chain = List<Line>(), next: Size? = first
    while next is some(at) {
      line = in_order[at]
      fits = line.size == in_order[first].size
        and place_line(edit draft, line, direction, chain.size, centers, size, limits)
      if not fits { break }
      is_taken[at] = true
      chain.push(line)
      next = near.around(starts[at]).first_where(other => {
        not is_taken[other]
          and grids.step_between(starts[at], starts[other], size, limits) == direction.step
      })
    }

    found.push(chain)
  }

  found
}

// Returns false at the first panel that doesn't fit, after which the draft is of no use.
fn place_line(
  edit draft: Draft,
  line: Line,
  direction: Direction,
  steps: Int,
  centers: [Point],
  size: Extent,
  limits: Limits,
) -> Bool {
  for along, at in line {
    cell = match direction {
      :right => Cell { row: along, column: steps }
      :down => Cell { row: steps, column: along }
    }

    if not draft.place(cell, at, centers, size, limits) { return false }
  }

  true
}

fn Direction.progress(self, point: Point) -> Int {
  match self {
    :right => point.x
    :down => -point.y
  }
}
