// The command that drives the library: it reads a request in JSON, and prints the plan.
import cli
import io
import json
import system
import ./convoy/convoy { Request }
import ./convoy/wording { describe }
import ./report

// Shares a relief convoy's trucks by raising the lowest days of supply first.
data Options {
  file: cli.FileOrDash,  // the request, in JSON, or - for standard input
  json: Bool,            // print the plan as JSON
  explain: Bool,         // also list the order in which cargo was chosen, and why
}

Options is cli.Cli { file as "FILE" }

fn report_error(exit_code: u8, message: Str) -> u8 {
  io.report(exit_code, "convoy: {system.unquoted_line(message)}")
}

fn main() -> u8 {
  options = cli.read<Options>("convoy") catch e { return cli.report(e) }
  source = io.reader_or_stdin(options.file.path()).read_all() catch e {
    return report_error(2, "{e}")
  }

  request = Request.from_json(source) catch e { return report_error(1, describe(e, source)) }
  plan = convoy.plan(request) catch problem { return report_error(1, problem.text()) }
  output = if options.json {
    json.pretty(json.encode(plan)) + "\n"
  } else {
    report.text(plan, options.explain)
  }

  io.write_stdout(output) catch e { return report_error(3, "the plan is incomplete: {e}") }
  0
}
