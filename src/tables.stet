// Lays a permit out as tables for a person to read.
import printf
import unicode
import ./access
import ./clearances { Unit }
import ./design { EdgeKind, Watts }
import ./notes { Note }
import ./permit { ArrayRecord, FaceRecord, Permit, WiringRecord }

pub fn render(records: Permit) -> Text {
  total = "TOTAL\n{records.panels.with_noun("panel", "panels")}, {watts(records.watts)} W\n"
  var sections: List<Text> = [
    total,
    face_table(records.faces),
    array_table(records.arrays),
    clearance_table(records.arrays, records.units),
    wiring_table(records.wiring_groups),
    note_list(records.notes),
  ]

  if records.fire_access is some(report) { sections.push(fire_access(report)) }
  sections.join("\n")
}

fn watts(amount: Watts) -> Text { amount.text().without_trailing_zeros() }

fn degrees(angle: F64) -> Text { angle.to_fixed(1).without_trailing_zeros() }

// The first `word_columns` columns are aligned left, and the numbers after them right.
fn section(title: Str, header: [Text], word_columns: Int, rows: [List<Text>]) -> Text {
  if rows.is_empty() { return "{title}\nNone.\n" }
  alignments: List<unicode.Align> = List.filled_by(header.size, column => {
    if column < word_columns { :left } else { :right }
  })

  var lines: List<List<Text>> = [copy header]
  lines.extend(rows)
  "{title}\n{unicode.format_table(lines, alignments)}"
}

fn face_table(faces: [FaceRecord]) -> Text {
  header: List<Text> = ["Face", "Pitch", "Azimuth", "Arrays", "Panels", "Watts"]
  section("ROOF FACES", header, 1, faces.map(face => [
    face.id,
    degrees(face.pitch),
    degrees(face.azimuth),
    "{face.arrays}",
    "{face.panels}",
    watts(face.watts),
  ]))
}

fn array_table(arrays: [ArrayRecord]) -> Text {
  header: List<Text> = [
    "Array", "Face", "Model", "Orientation", "Top left", "Tilt", "Azimuth", "Rows", "Columns",
    "Panels", "Watts",
  ]

  section("ARRAYS", header, 5, arrays.map(array => [
    array.id,
    array.face,
    array.model,
    array.orientation.name,
    array.panel_ids[0][0],
    degrees(array.tilt),
    degrees(array.azimuth),
    "{array.rows}",
    "{array.columns}",
    "{array.rows * array.columns}",
    watts(array.watts),
  ]))
}

// There's a column for each kind of edge that some array's face has.
fn clearance_table(arrays: [ArrayRecord], unit: Unit) -> Text {
  kinds = EdgeKind.all.filter(kind => {
    arrays.any(array => array.clearances.any(clearance => clearance.edge == kind))
  })

  var header: List<Text> = ["Array"]
  for kind in kinds { header.push("To {kind.name}") }
  section("CLEARANCES ({unit.symbol}, rounded down)", header, 1, arrays.map(array => {
    var row: List<Text> = [array.id]
    for kind in kinds {
      found = array.clearances.first_where(clearance => clearance.edge == kind)
      row.push(if found is some(clearance) { "{clearance.distance}" } else { "-" })
    }

    row
  }))
}

fn wiring_table(groups: [WiringRecord]) -> Text {
  header: List<Text> = ["Group", "Input", "Arrays", "Each string", "Strings", "Panels", "Watts"]
  section("WIRING GROUPS", header, 4, groups.map(group => [
    group.id,
    group.input else "-",
    group.arrays.join(" "),
    group.each_string.map(share => "{share.count} x {share.model}").join(" + "),
    "{group.strings}",
    "{group.strings * group.panels_per_string}",
    watts(group.watts),
  ]))
}

fn bullet(text: Str) -> Text { "- {printf.replace_control_chars(text)}\n" }

fn note_list(details: [Note]) -> Text {
  lines = details.map(note => bullet(note.text))
  "DETAILS THAT THE FORM CAN'T EXPRESS\n{if lines.is_empty() { "None.\n" } else { lines.join("") }}"
}

fn fire_access(report: access.Report) -> Text {
  crowding = if report.above is some(limit) { ", which is above {limit}%" } else { "" }
  cover = "Panels cover {report.covered_percent}% of the roof{crowding}."
  title = "FIRE ACCESS ({report.units.symbol}, rounded down)\n{cover}"
  header: List<Text> = ["Face", "Check", "Result", "Needs", "Has"]
  checks = section(title, header, 3, report.checks.map(each => [
    each.face,
    each.subject.name,
    each.verdict.word,
    "{each.needs}",
    if each.has is some(distance) { "{distance}" } else { "-" },
  ]))

  checks + report.checks.filter_map(each => bullet(try remark_on(each))).join("")
}

fn remark_on(made: access.Check) -> Text? {
  if made.verdict is :failed {
    panels = notes.panels_called(made.panel_ids)
    return "The {made.subject.name} check of {made.face} fails at {panels}."
  }

  blocking = notes.in_words(try made.obstruction_ids)
  "The pathway of {made.face} may be blocked by {blocking}. Check it by hand."
}
