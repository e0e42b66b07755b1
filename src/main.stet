// true-up [--json] [FILE]
//
// Reads a year as JSON, from the named file or standard input, and prints its true-up.
import cli
import io
import json
import system
import ./intercompany
import ./report
import ./year { Year }

// Prints the invoices that bring each company within its agreed range, and the margins that result.
data Options {
  file: cli.File?,
  as_json: Bool,  // print every figure, as JSON
}

Options is cli.Cli { file as "FILE", as_json as "--json" }

// Prints the message on standard error, with any control characters escaped, and returns the code.
fn report_error(exit_code: u8, message: Str) -> u8 {
  io.report(exit_code, "true-up: {system.unquoted_line(message)}")
}

fn main() -> u8 {
  options = cli.read<Options>("true-up") catch e { return cli.report(e) }
  input = io.reader_or_stdin(options.file?.path()).read_all() catch e {
    return report_error(2, "{e}")
  }

  // A misspelled `passed_through` mustn't be skipped, since the cost would then be marked up.
  year = json.decode_strict<Year>(input) catch e { return report_error(1, "{e}") }
  outcome = intercompany.true_up(year) catch e { return report_error(1, "{e}") }

  output = if options.as_json {
    json.pretty(json.encode(outcome)) + "\n"
  } else {
    report.text(outcome, year.minimum)
  }

  io.with_stdout(add => add(output)) catch e {
    return report_error(3, "the output is incomplete: {e}")
  }

  0
}
