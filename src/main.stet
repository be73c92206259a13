// The command: reads a lot file, and prints its plan.
import cli
import io
import system
import ./drawing
import ./export
import ./lots
import ./reports { Report }
import ./rules

// Lays out rows of parking stalls and aisles in a lot. LOT is a JSON file, or - for standard input.
data Options {
  file: cli.FileOrDash,
  format: Format = :text,  // how to print the plan
}

type Format = text | json | svg

Options is cli.Cli { file as "LOT", format as "-f --format" }

fn complain(exit_code: u8, message: Str) -> u8 {
  io.report(exit_code, "parkplan: {system.unquoted_line(message)}")
}

fn main() -> u8 {
  // No search starts on a lot that's past a limit.
  claim before Report.new(planned) { rules.is_within_limits(planned) }

  options = cli.read<Options>("parkplan") catch e { return cli.report(e) }
  source = io.reader_or_stdin(options.file.path()).read_all() catch e { return complain(2, "{e}") }
  lot = lots.parse(source) catch e { return complain(2, e.message) }

  report = Report(lot)
  output = match options.format {
    :text => report.text()
    :json => export.to_json(report)
    :svg => drawing.to_svg(report)
  }

  io.with_stdout(add => add(output)) catch e { return complain(3, "the output is incomplete: {e}") }

  if report.shortfall() is some(message) { complain(1, message) } else { 0 }
}
