// Finds the rows and columns that panels of one size were meant to be in.
import ./geometry { Point }
import ./nearby { Nearby }
import ./rectangles { Cell }

// In micrometers.
pub data Limits {
  tolerance: Int,  // how far apart the centers in one row or column may be, from side to side
  max_gap: Int,    // the widest gap between neighbors
}

// Positions are rounded to a micrometer, and the steepest slope stretches that, so the distance
// between two of them may be off by about half of this.
const rounding = 20

// What's exactly at a limit stays within it, however its positions were rounded.
pub fn Limits.from_millimeters(tolerance: Int, max_gap: Int) -> Limits {
  Limits { tolerance: tolerance * 1000 + rounding, max_gap: max_gap * 1000 + rounding }
}

// A panel's size in micrometers, along a row and along a column.
pub data Extent { across: Int, up: Int } where across >= 1, up >= 1

// For each filled cell, a position in the list of centers. Rows are numbered from the top down.
pub type Grid = Map<Cell, Size>

// The lowest and highest centers in a row, or the leftmost and rightmost in a column.
data Band { low: Int, high: Int }

// A grid that's growing. It keeps whole rows and columns within the tolerance, and not just
// neighbors, or a staircase of small steps would pass for a row.
pub type Draft { cells: Grid, rows: Map<Int, Band>, columns: Map<Int, Band> }

pub fn Draft.new() -> Draft { Draft { cells: Map(), rows: Map(), columns: Map() } }

// Puts each center in exactly one grid. A grid grows outward from the first center that's left.
pub fn find(centers: [Point], size: Extent, limits: Limits) -> List<Grid> {
  near = Nearby(centers, limits.reach(size))
  var is_placed = List.filled(centers.size, false), grids = List<Grid>()
  for seed in 0..centers.size {
    if is_placed[seed] { continue }
    var draft = Draft.new(), waiting = Deque<(Size, Cell)>()
    waiting.push_back((seed, Cell { row: 0, column: 0 }))
    while waiting.pop_front() is some((at, cell)) {
      if is_placed[at] or not draft.place(cell, at, centers, size, limits) { continue }
      is_placed[at] = true
      for other in near.around(centers[at]) {
        if step_between(centers[at], centers[other], size, limits) is some(step) {
          waiting.push_back((other, cell.moved(step.row, step.column)))
        }
      }
    }

    grids.push(draft.cells)
  }

  grids
}

// The steps from each panel to its neighbors on the right and above, added up. Panels' own offsets
// cancel out, which leaves the way that the rows and the columns run.
pub data Course { rows: Step = Step {}, columns: Step = Step {} }
pub data Step { right: Int = 0, up: Int = 0 }

pub fn course(centers: [Point], size: Extent, limits: Limits) -> Course {
  near = Nearby(centers, limits.reach(size))
  var total = Course {}
  for from in centers {
    for other in near.around(from) {
      to = centers[other]
      step = step_between(from, to, size, limits) else continue
      if step.column == 1 { total.rows.add(from, to) }
      if step.row == -1 { total.columns.add(from, to) }
    }
  }

  total
}

fn Step.add(edit self, from: Point, to: Point) {
  @right += to.x - from.x
  @up += to.y - from.y
}

// No two neighbors' centers are farther apart than this, on a slope or seen from above.
pub fn Limits.reach(self, size: Extent) -> Int {
  longer = max(size.across, size.up)
  longer + @widest_gap(longer) + @tolerance
}

// Which of the four neighboring cells `to` is in, if any.
pub fn step_between(from: Point, to: Point, size: Extent, limits: Limits) -> Cell? {
  right = to.x - from.x
  down = from.y - to.y
  if limits.allow_offset(down.abs(), size.up) and limits.allow_spacing(right.abs(), size.across) {
    Cell { row: 0, column: right.sign() }
  } else if limits.allow_offset(right.abs(), size.across)
      and limits.allow_spacing(down.abs(), size.up) {
    Cell { row: down.sign(), column: 0 }
  } else {
    none
  }
}

// A panel that's off by half its side is as near to the next row or column, whatever the user
// allows.
fn Limits.allow_offset(self, offset: Int, side: Int) -> Bool {
  offset <= @tolerance and 2 * offset < side
}

// A small offset can make neighbors overlap a little.
fn Limits.allow_spacing(self, between_centers: Int, side: Int) -> Bool {
  @allow_offset(side - between_centers, side) and between_centers - side <= @widest_gap(side)
}

// A gap that's nearly as wide as a panel is an empty position, whatever the user allows.
fn Limits.widest_gap(self, side: Int) -> Int { min(@max_gap, side * 3 / 4) }

// Whether the center is next to all the panels that the grid has around `cell`, and not just the
// one that it was reached from.
fn Draft.suits_neighbors(
  self,
  cell: Cell,
  at: Size,
  centers: [Point],
  size: Extent,
  limits: Limits,
) -> Bool {
  [(0, 1), (0, -1), (1, 0), (-1, 0)].all(((row, column)) => {
    other = @cells.get(cell.moved(row, column)) else return true
    step_between(centers[at], centers[other], size, limits) == Cell { row, column }
  })
}

// Returns false, and changes nothing, if the cell is taken or the center doesn't fit there.
pub fn Draft.place(
  edit self,
  cell: Cell,
  at: Size,
  centers: [Point],
  size: Extent,
  limits: Limits,
) -> Bool {
  if not @suits_neighbors(cell, at, centers, size, limits) { return false }
  row = widened(@rows.get(cell.row), centers[at].y)
  column = widened(@columns.get(cell.column), centers[at].x)
  is_in_line =
    limits.allow_offset(row.width(), size.up) and limits.allow_offset(column.width(), size.across)
  if @cells.has(cell) or not is_in_line { return false }
  @cells[cell] = at
  @rows[cell.row] = row
  @columns[cell.column] = column
  true
}

// How far out of line the worst row or column is, for a full rectangle's centers in reading order.
pub fn worst_offset(centers: [Point], columns: Int) -> Int {
  var by_row = Map<Int, Band>(), by_column = Map<Int, Band>()
  for at, center in centers {
    by_row[at / columns] = widened(by_row.get(at / columns), center.y)
    by_column[at % columns] = widened(by_column.get(at % columns), center.x)
  }

  bands = by_row.values() + by_column.values()
  bands.map(band => band.width()).max() else panic("a rectangle isn't empty")
}

fn widened(band: Band?, to: Int) -> Band {
  was = band else return Band { low: to, high: to }
  Band { low: min(was.low, to), high: max(was.high, to) }
}

fn Band.width(self) -> Int { @high - @low }
