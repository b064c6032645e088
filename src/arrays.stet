// What an array is, and what has to be true of a layout's arrays.
import ./design { Orientation }
import ./geometry { Point }
import ./grids { Limits }
import ./layout { Layout, Panel }
import ./lineup
import ./slopes { Slope }

pub data Array {
  face: Size,
  model: Size,
  orientation: Orientation,
  slope: Slope,
  frame: Slope,  // the slope along which its rows and columns were found
  rows: Int,
  columns: Int,
  members: List<Size>,  // positions in the layout's panels, in reading order
  grid: Size,           // a panel that stands for the grid that this was cut from
  offset: Int,          // how far out of line its worst row or column is, in micrometers
}

// Its members, a row at a time.
pub fn Array.by_row(self) -> List<List<Size>> {
  claim result.flat_map(row => row) == @members
  claim if @members.size == @rows * @columns {
    result.size == @rows and every row in result { row.size == @columns }
  }

  @members.chunks(@columns).map(row => copy row)
}

// What the permit calls the array at this position in the list.
pub fn name(at: Size) -> Text { "A{at + 1}" }

// The position of each panel's array, given all the arrays of a layout.
pub fn by_panel(arrays: [Array]) -> List<Size> {
  var array_of: List<Size> = List.filled(arrays.sum(array => array.members.size), 0)
  for at, array in arrays {
    for member in array.members { array_of[member] = at }
  }

  array_of
}

// Every panel is in exactly one array.
pub spec fn hold_each_once(arrays: [Array], panel_count: Int) -> Bool {
  is_permutation(arrays.flat_map(array => array.members), range_list(0, panel_count))
}

// There's a panel for each position, and all of them have the array's face and model.
pub spec fn is_full_and_uniform(array: Array, panels: [Panel]) -> Bool {
  array.rows >= 1
    and array.columns >= 1
    and array.members.size == array.rows * array.columns
    and every at in array.members {
      at < panels.size and panels[at].face == array.face and panels[at].model == array.model
    }
}

// The panels are turned the array's way, and each really stands at its position.
pub spec fn stands_as_listed(array: Array, site: Layout, limits: Limits) -> Bool {
  array.model < site.models.size
    and (every at in array.members {
      at < site.panels.size and is_turned_alike(site.panels[at], array)
    })
    and lineup.is_rectangle(
      centers_by_row(array, site.panels),
      array.columns,
      layout.extent(site.models[array.model], array.orientation),
      limits,
    )
}

// The frame's azimuth may be the face's, which may be 2 degrees from the panels' median. The limits
// are a hair wider than the search's, so that a float's rounding can't stop the program.
pub fn is_turned_alike(panel: Panel, array: Array) -> Bool {
  panel.orientation == array.orientation
    and (panel.slope.tilt - array.slope.tilt).abs() < 2.001
    and (panel.slope.tilt - array.frame.tilt).abs() < 2.001
    and slopes.turn_between(panel.slope.azimuth, array.slope.azimuth) < 2.001
    and slopes.turn_between(panel.slope.azimuth, array.frame.azimuth) < 4.001
}

pub fn centers_by_row(array: Array, panels: [Panel]) -> List<List<Point>> {
  array.by_row().map(row => row.map(at => array.frame.locate(panels[at].center)))
}
