// The command that drives the library. It's the only module that reads or prints.

// The claims say nothing about a call that panics, so each index and sum is proved safe too.
must only panic explicitly

import cli
import io
import json
import system
import time { Date }
import ./certificate { certify }
import ./history { History }
import ./report
import ./rules { Rules }

// Reports the seasons that an athlete has left, and whether they may compete this week.
data Options {
  rules: cli.File,    // the association's rules, as JSON
  history: cli.File,  // the athlete's history, as JSON
  on: Date,           // the first day of the week, as YYYY-MM-DD
  as_json: Bool,      // print the certificate as JSON
}

Options is cli.Cli {
  rules as "RULES", history as "HISTORY", on as "--on DATE", as_json as "--json"
}

// The ways that a run can fail. Each one holds the message for the user.
type Failure = refused(Text) | read_failed(Text) | write_failed(Text)

fn read_file(file: cli.File) -> List<u8> {
  io.read(file.path()) catch e { fail Failure.read_failed("{e}") }
}

fn run(options: Options) {
  (rules_json, history_json) = (read_file(options.rules), read_file(options.history))
  rules = Rules.read(rules_json) catch e { fail Failure.refused("in the rules: {e}") }
  history = History.read(history_json) catch e { fail Failure.refused("in the history: {e}") }
  certificate = certify(rules, history, options.on) catch refusal {
    fail Failure.refused("on {refusal.date}: {refusal.problem.message}")
  }

  output = if options.as_json {
    json.pretty(json.encode(certificate)) + "\n"
  } else {
    report.text(certificate)
  }

  io.with_stdout(add => add(output)) catch e {
    fail Failure.write_failed("the output is incomplete: {e.text()}")
  }
}

fn report_error(exit_code: u8, message: Str) -> u8 {
  io.report(exit_code, "seasons-left: {system.unquoted_line(message)}")
}

fn main() -> u8 {
  options = cli.read<Options>("seasons-left") catch e { return cli.report(e) }
  run(options) catch failure {
    return match failure {
      :refused(message) => report_error(1, message)
      :read_failed(message) => report_error(2, message)
      :write_failed(message) => report_error(3, message)
    }
  }

  0
}
