// The command that drives the library. It's the only module that reads or prints.
import cli
import io
import system
import time { Date }
import ./rules { Rules }

// Reports the academic year that a day falls in.
data Options {
  rules: cli.File,  // the association's rules, as JSON
  on: Date,         // the day to report on, as YYYY-MM-DD
}

Options is cli.Cli { rules as "RULES", on as "--on DATE" }

fn report_error(exit_code: u8, message: Str) -> u8 {
  io.report(exit_code, "seasons-left: {system.unquoted_line(message)}")
}

fn main() -> u8 {
  options = cli.read<Options>("seasons-left") catch e { return cli.report(e) }
  source = io.read(options.rules.path()) catch e { return report_error(2, "{e}") }
  rules = Rules.read(source) catch e { return report_error(1, "in the rules: {e}") }
  Console.print("{rules.academic_year(options.on)}")
  0
}
