// rejudge [--json] [FILE]
//
// Drives the library: reads a contest as JSON, and prints its revised results.
import cli
import io
import json
import rejudge
import system
import ./report

// Revises a contest's results after a rejudge. Reads standard input if there's no FILE.
data Options {
  file: cli.File?,
  json: Bool,  // print the results as JSON
}

Options is cli.Cli { file as "FILE" }

fn report_error(exit_code: u8, message: Str) -> u8 {
  io.report(exit_code, "rejudge: {system.unquoted_line(message)}")
}

fn main() -> u8 {
  options = cli.read<Options>("rejudge") catch e { return cli.report(e) }
  input = io.reader_or_stdin(options.file?.path()).read_all() catch e {
    return report_error(2, "{e}")
  }

  records = rejudge.read_contest(input) catch e { return report_error(1, "{e}") }
  revision = rejudge.revise(records) catch e { return report_error(1, "{e}") }

  output = if options.json { json.encode(revision) + "\n" } else { report.text(revision) }
  io.with_stdout(add => add(output)) catch e {
    return report_error(3, "the output is incomplete: {e.text()}")
  }

  0
}
