// Reads a design, and prints its permit records.
import cli
import io
import system
import ./design
import ./permit
import ./tables

// Turns a solar design's panels into the records that a permit portal asks for.
data Options {
  file: cli.FileOrDash,  // the design tool's export, or - for standard input
}

Options is cli.Cli { file as "DESIGN" }

fn report_error(exit_code: u8, message: Str) -> u8 {
  io.report(exit_code, "permit-tables: {system.unquoted_line(message)}")
}

fn render(source: [u8]) -> Text { tables.render(permit.of(design.read(source))) }

fn main() -> u8 {
  options = cli.read<Options>("permit-tables") catch e { return cli.report(e) }
  source = io.reader_or_stdin(options.file.path()).read_all() catch e {
    return report_error(2, "{e}")
  }

  output = render(source) catch e { return report_error(1, e.reason) }
  io.with_stdout(add => add(output)) catch e {
    return report_error(3, "the output is incomplete: {e}")
  }

  0
}
