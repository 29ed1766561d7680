// The command: it reads a case as JSON, and prints its standing.
import cli
import io
import json
import system
import time { YearMonth }
import ./report
import ./standing { Assessment, Case }

// Reports a satellite's insured loss, the amount payable, and what would make the loss total.
data Options {
  file: cli.FileOrDash,  // the case as JSON, or - for standard input
  as_of: YearMonth?,     // the month to report on, if not the latest event, payment or cover start
  as_json: Bool,         // print JSON, with every month of the planned life
}

Options is cli.Cli {
  file as "CASE", as_of as "--as-of YYYY-MM", as_json as "--json"
}

fn main() -> u8 {
  options = cli.read<Options>("standing") catch e { return cli.report(e) }
  input = io.reader_or_stdin(options.file.path()).read_all() catch e { return stop(2, "{e}") }

  // A misspelled field is refused, since skipping a list of payments would pay them again.
  case = json.decode_strict<Case>(input) catch e { return stop(1, "{e}") }
  assessment = Assessment(case, options.as_of) catch flaw { return stop(1, flaw.message()) }

  output = if options.as_json {
    json.encode(assessment.standing) + "\n"
  } else {
    report.text(assessment)
  }

  io.with_stdout(add => add(output)) catch e { return stop(3, "the output is incomplete: {e}") }
  0
}

fn stop(exit_code: u8, message: Str) -> u8 {
  io.report(exit_code, "standing: {system.unquoted_line(message)}")
}
