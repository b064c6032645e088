// Reads a design, and prints its permit records.
import cli
import io
import json
import system
import ./access { Check }
import ./clearances { Unit }
import ./design
import ./grids { Limits }
import ./layout
import ./permit { Permit }
import ./rules { Rules }
import ./tables

// Turns a solar design's panels into the records that a permit portal asks for.
data Options {
  file: cli.FileOrDash,       // the design tool's export, or - for standard input
  format: Format = :text,     // tables to read, or records for a program
  units: Unit = :mm,          // what distances are given in
  tolerance: Tolerance = 50,  // how far out of line a row or column may be, in millimeters
  max_gap: Gap = 150,         // the widest gap within an array, in millimeters
  rules: cli.File?,           // the town's fire access rules, to check the design against
}

type Format = text | json
type Tolerance = Int where 1 <= it <= 500
type Gap = Int where 0 <= it <= 10_000

Options is cli.Cli {
  file as "DESIGN",
  format as "--format",
  units as "--units",
  tolerance as "--tolerance MM",
  max_gap as "--max-gap MM",
  rules as "--rules FILE"
}

fn report_error(exit_code: u8, message: Str) -> u8 {
  io.report(exit_code, "permit-tables: {system.unquoted_line(message)}")
}

// `cli.read` keeps an option's last value, which would leave the other rules unchecked. It could
// collect them in a List, but then the help would say that the option can be repeated.
fn read_options() -> Options {
  options = cli.read<Options>("permit-tables")
  words = Env.args()
  end = words.find_where(word => word == "--") else words.size
  if words[..end].count(word => word.cut('=').0 == "--rules") > 1 {
    fail cli.invalid("permit-tables", "--rules can only be given once")
  }

  options
}

fn read_rules(options: Options) -> Rules? { rules.read(io.read((try options.rules).path())) }

fn permit_for(source: [u8], town: Rules?, options: Options) -> Permit {
  limits = Limits.from_millimeters(options.tolerance, options.max_gap)
  permit.of(layout.of(design.read(source)), limits, options.units, town)
}

fn render(records: Permit, format: Format) -> Text {
  match format {
    :text => tables.render(records)
    :json => "{json.pretty(json.encode(records))}\n"
  }
}

fn exit_code_for(checks: [Check]) -> u8 {
  // A script can take 0 for a pass.
  claim (result == 0) == every each in checks { each.verdict is :passed }

  if checks.any(each => each.verdict is :failed) { return 4 }
  if checks.any(each => each.verdict is :unchecked) { 5 } else { 0 }
}

fn main() -> u8 {
  options = read_options() catch e { return cli.report(e) }
  town = read_rules(options) catch e {
    return match e {
      io.Error(unread) => report_error(2, "{unread}")
      json.Error(wrong) => report_error(2, "the rules file: {wrong.public_message()}")
    }
  }

  source = io.reader_or_stdin(options.file.path()).read_all() catch e {
    return report_error(2, "{e}")
  }

  records = permit_for(source, town, options) catch e { return report_error(1, e.reason) }
  io.with_stdout(add => add(render(records, options.format))) catch e {
    return report_error(3, "the output is incomplete: {e}")
  }

  if records.fire_access is some(report) { exit_code_for(report.checks) } else { 0 }
}
