// Runs the whole command on a design, for the tests in this folder.
import json
import server/scenarios { CommandResult, run_command, write_file }
import ../design { Design }
import ../main { with_tool }
import ../permit { ArrayRecord, FaceRecord, Permit }
import ../printed

// These two are called inside `with_tool`.
pub fn run_on(given: Design, options: Str = "") -> CommandResult {
  run_command("- {options}", input: json.encode(given))
}

pub fn run_with_rules(given: Design, town: Str, options: Str = "") -> CommandResult {
  write_file("rules.json", town)
  run_on(given, "--rules rules.json {options}")
}

// What's worth spelling out of a printed permit. The rest follows from the design.
pub data Brief {
  exit_code: Int = 0,
  arrays: List<Text>,  // each one's rows and columns, top left panel, face and clearances
  details: List<Text> = [],
  fire_access: Text = "",  // that whole section, as it's printed
}

// Runs the command, and checks all of its output that the Brief leaves out.
pub fn brief(given: Design, town: Str? = none, options: Str = "") -> Brief {
  var found = Brief { arrays: [] }
  with_tool(() => {
    plain = run_on(given, options)
    records = json.decode_strict<Permit>(run_on(given, "{options} --format json").stdout)
    expect plain.exit_code == 0 and plain.stderr == ""
    printed.expect_shows(plain.stdout, records)
    expect_follows_from(given, records)
    found.arrays = records.arrays.map(array => in_brief(array))
    found.details = records.notes.map(note => note.text)

    if town is some(rules) {
      checked = run_with_rules(given, rules, options)
      added = checked.stdout.strip_prefix(plain.stdout) else panic("the rest is the same")
      found.fire_access = added.trim()
      found.exit_code = checked.exit_code
      expect added == "\n{found.fire_access}\n" and checked.stderr == ""
    }
  })

  found
}

fn in_brief(array: ArrayRecord) -> Text {
  clearances = array.clearances.map(each => "{each.edge.name} {each.distance}").join(", ")
  "{array.rows}x{array.columns} from {array.panel_ids[0][0]} on {array.face}: {clearances}"
}

// In these designs, an array's top left panel has its median angles.
fn expect_follows_from(given: Design, records: Permit) {
  for at, array in records.arrays {
    first =
      given.panels.first_where(panel => panel.id == array.panel_ids[0][0]) else panic("it's listed")
    model = given.models.first_where(model => model.id == first.model) else panic("it's listed")
    expect array.id == "A{at + 1}" and array.orientation == first.orientation
    expect array.tilt == first.tilt and array.azimuth == first.azimuth
    expect array.model == model.id and array.watts == model.watts * (array.rows * array.columns)
  }

  expect records.panels == given.panels.size
  expect records.watts == records.arrays.sum(array => array.watts)
  expect records.faces == given.faces.filter_map(face => {
    on_face = records.arrays.filter(array => array.face == face.id)
    if on_face.is_empty() { return none }
    FaceRecord {
      id: face.id,
      pitch: face.pitch,
      azimuth: face.azimuth,
      arrays: on_face.size,
      panels: on_face.sum(array => array.rows * array.columns),
      watts: on_face.sum(array => array.watts),
    }
  })

  permit.expect_true_wiring(given, records)
}
