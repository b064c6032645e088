// Reads the printed tables back as a clerk would, by each column's heading, and compares every cell
// with the records.
import ./design { Watts }
import ./permit { Permit }

// A row's cells, by their headings.
type Row { cells: Map<Text, Text> }

fn Row.word(self, heading: Str) -> Text { @cells.get(heading) else panic("there's no such column") }

fn Row.count(self, heading: Str) -> Int? { @word(heading).to_int() }

fn Row.watts(self) -> Watts? { Watts.read(@word("Watts")) }

// Angles are printed to the nearest tenth of a degree.
fn Row.shows_angle(self, heading: Str, angle: F64) -> Bool {
  @word(heading).to_float() is some(shown) and (shown - angle).abs() <= 0.050001
}

fn cells_of(line: Str) -> List<Text> {
  line.split_text("  ").filter(cell => not cell.is_blank()).map(cell => Text(cell.trim()))
}

// The lines below the section's title.
fn section(text: Str, title: Str) -> List<Text> {
  [body] = text.split_text("\n\n").filter_map(part => part.strip_prefix("{title}\n"))
    else panic("there's one section with that title")
  if body.trim() == "None." { [] } else { body.lines().map(line => Text(line)) }
}

fn rows_of(text: Str, title: Str, count: Size) -> List<Row> {
  lines = section(text, title).map(line => cells_of(line))
  expect lines.size == if count == 0 { 0 } else { count + 1 }
  List.filled_by(count, at => {
    (headings, cells) = (lines[0], lines[at + 1])
    expect cells.size == headings.size
    Row { cells: Map.of_pairs(List.filled_by(cells.size, i => (headings[i], cells[i]))) }
  })
}

pub fn expect_shows(text: Str, records: Permit) {
  expect text.split_text("\n\n").map(part => part.words().list()[0])
    == ["TOTAL", "ROOF", "ARRAYS", "CLEARANCES", "WIRING", "DETAILS"]

  [total] = section(text, "TOTAL") else panic("the total is one line")
  [panels, _, watts, "W"] = total.words().list() else panic("it has the panels and the watts")
  expect panels.replace(",", "").to_int() == records.panels and Watts.read(watts) == records.watts
  expect_faces(text, records)
  expect_arrays(text, records)
  expect_clearances(text, records)
  expect_wiring(text, records)
  expect section(text, "DETAILS THAT THE FORM CAN'T EXPRESS")
    == records.notes.map(note => "- {note.text}")
}

fn expect_faces(text: Str, records: Permit) {
  for at, row in rows_of(text, "ROOF FACES", records.faces.size) {
    face = records.faces[at]
    expect row.word("Face") == face.id
    expect row.shows_angle("Pitch", face.pitch) and row.shows_angle("Azimuth", face.azimuth)
    expect row.count("Arrays") == face.arrays and row.count("Panels") == face.panels
    expect row.watts() == face.watts
  }
}

fn expect_arrays(text: Str, records: Permit) {
  for at, row in rows_of(text, "ARRAYS", records.arrays.size) {
    array = records.arrays[at]
    expect row.word("Array") == array.id and row.word("Face") == array.face
    expect row.word("Model") == array.model and row.word("Orientation") == array.orientation.name
    expect row.word("Top left") == array.panel_ids[0][0]
    expect row.shows_angle("Tilt", array.tilt) and row.shows_angle("Azimuth", array.azimuth)
    expect row.count("Rows") == array.rows and row.count("Columns") == array.columns
    expect row.count("Panels") == array.panel_ids.sum(ids => ids.size)
    expect row.watts() == array.watts
  }
}

fn expect_clearances(text: Str, records: Permit) {
  title = "CLEARANCES ({if records.units is :mm { "mm" } else { "in" }}, rounded down)"
  for at, row in rows_of(text, title, records.arrays.size) {
    array = records.arrays[at]
    expect row.word("Array") == array.id
    expect row.cells.count((_, cell) => cell != "-") == 1 + array.clearances.size
    for clearance in array.clearances {
      expect row.count("To {clearance.edge.name}") == clearance.distance
    }
  }
}

fn expect_wiring(text: Str, records: Permit) {
  for at, row in rows_of(text, "WIRING GROUPS", records.wiring_groups.size) {
    group = records.wiring_groups[at]
    expect row.word("Group") == group.id and row.word("Input") == (group.input else "-")
    expect row.word("Arrays").words().map(name => Text(name)) == group.arrays
    expect row.word("Each string").split_text(" + ").map(share => Text(share))
      == group.each_string.map(share => "{share.count} x {share.model}")
    expect row.count("Strings") == group.panel_ids.size
    expect row.count("Panels") == group.panel_ids.sum(ids => ids.size)
    expect row.watts() == group.watts
  }
}
