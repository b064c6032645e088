// Divides a set of grid cells into the fewest rectangles.
//
// Each inside corner of the shape needs a cut. A chord, which is a straight cut from one inside
// corner to another, serves two at once and so saves a rectangle. The best division therefore uses
// as many chords as it can without two of them touching (Lipski and others, 1979).
import graph

pub data Cell { row: Int, column: Int }

pub data Rectangle { first: Cell, rows: Int, columns: Int } where rows >= 1, columns >= 1

// A cut down the left side of `top` and the cells below it, `length` in all.
data Chord { top: Cell, length: Int }

pub fn Cell.moved(self, rows: Int, columns: Int) -> Cell {
  Cell { row: @row + rows, column: @column + columns }
}

fn Cell.transposed(self) -> Cell { Cell { row: @column, column: @row } }

// Its cells, a row at a time.
pub fn Rectangle.cells(self) -> List<Cell> {
  List.filled_by(@rows * @columns, at => @first.moved(at / @columns, at % @columns))
}

// The cells at whose top left corners the chord starts, passes and ends.
fn Chord.corners(self) -> List<Cell> { List.filled_by(@length + 1, rows => @top.moved(rows, 0)) }

// Returns the rectangles in reading order. Only the chords that run down are cut here. Stacking
// equal runs of cells makes every other cut, and makes it along a row.
pub fn divide(cells: Set<Cell>) -> List<Rectangle> {
  var cut_before = Set<Cell>()
  for chord in best_chords(cells) { cut_before.extend(chord.corners()[..chord.length]) }

  var rectangles = List<Rectangle>()
  var open_at = Map<Cell, Size>()  // each rectangle, by the cell below its bottom left one
  for run in runs(cells, cut_before) {
    below = run.first.moved(1, 0)
    if open_at.get(run.first) is some(at) and rectangles[at].columns == run.columns {
      rectangles[at].rows += 1
      open_at[below] = at
    } else {
      open_at[below] = rectangles.size
      rectangles.push(run)
    }
  }

  rectangles
}

// The stretches of each row between its gaps and cuts, in reading order.
fn runs(cells: Set<Cell>, cut_before: Set<Cell>) -> List<Rectangle> {
  var found = List<Rectangle>()
  for cell in cells.keys().sorted_by(cell => (cell.row, cell.column)) {
    if cells.has(cell.moved(0, -1)) and not cut_before.has(cell) {
      found[found.size - 1].columns += 1
    } else {
      found.push(Rectangle { first: cell, rows: 1, columns: 1 })
    }
  }

  found
}

// Of a largest set of chords that don't touch, returns those that run down. Chords that run the
// same way never touch, so the conflicts form a bipartite graph, and a minimum cut gives the set.
fn best_chords(cells: Set<Cell>) -> List<Chord> {
  down = chords(cells)
  across = chords(Set.of(cells.map(cell => cell.transposed())))
  source = down.size + across.size
  sink = source + 1

  var edges = List<(Int, Int)>(), down_through = Map<Cell, Int>()
  for node, chord in down {
    edges.push((source, node))
    for corner in chord.corners() { down_through[corner] = node }
  }

  for at, chord in across {
    node = down.size + at
    edges.push((node, sink))
    for corner in chord.corners() {
      if down_through.get(corner.transposed()) is some(other) { edges.push((other, node)) }
    }
  }

  network = graph.Network.from_edges(sink + 1, edges) else panic("each edge joins two nodes")
  flow = network.max_flow(source, sink, List.filled(edges.size, u32(1)))
  var chosen = List<Chord>()
  for node, chord in down {
    if flow.is_source_side[node] { chosen.push(chord) }
  }

  chosen
}

// Every chord that runs down.
fn chords(cells: Set<Cell>) -> List<Chord> {
  var found = List<Chord>()
  for top in cells {
    if filled_sides(cells, top) != 2 or filled_sides(cells, top.moved(-1, 0)) != 1 { continue }
    var length = 1
    while filled_sides(cells, top.moved(length, 0)) == 2 { length += 1 }
    if filled_sides(cells, top.moved(length, 0)) == 1 { found.push(Chord { top, length }) }
  }

  found
}

// How many of the two cells that share `cell`'s left side are in the shape. Going down a line, a
// change between 2 and 1 is an inside corner.
fn filled_sides(cells: Set<Cell>, cell: Cell) -> Int {
  [cell, cell.moved(0, -1)].count(side => cells.has(side))
}
