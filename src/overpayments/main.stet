// overpayments [--json] [FILE]
//
// Reads a case as JSON from the file, or from standard input if there's none, and prints its
// review.
import cli
import io
import json
import overpayments { Case }
import system
import ./refusal
import ./report

// Recalculates a household's benefits, and says what is recovered, waived and owed.
data Options {
  file: cli.FileOrDash?,  // the case, as JSON
  as_json: Bool,          // print JSON in place of tables
}

Options is cli.Cli { file as "FILE", as_json as "--json" }

// Prints the message on standard error, with any control characters escaped, and returns the code.
fn report_error(exit_code: u8, message: Str) -> u8 {
  io.report(exit_code, "overpayments: {system.unquoted_line(message)}")
}

fn main() -> u8 {
  options = cli.read<Options>("overpayments") catch e { return cli.report(e) }
  input = io.reader_or_stdin(options.file?.path()).read_all() catch e {
    return report_error(2, "{e}")
  }

  // Reading is strict, so that a misspelled rule isn't silently left out.
  case = json.decode_strict<Case>(input) catch e { return report_error(1, refusal.text(e, input)) }
  review = overpayments.review(case) catch e { return report_error(1, "{e}") }

  output = if options.as_json {
    json.pretty(json.encode(review)) + "\n"
  } else {
    report.text(review)
  }

  io.with_stdout(add => add(output)) catch e {
    return report_error(3, "the output is incomplete: {e}")
  }

  0
}
