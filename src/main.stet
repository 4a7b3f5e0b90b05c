// choir evening REGISTER DATE
import cli
import io
import system
import time { Date }
import ./cross_check { CheckError }
import ./history { BadChange, History }
import ./register { BadLine }
import ./report

// Reads a choir's attendance register.
type Command =
  | evening(register: cli.File, date: Date)  // show who held each position at a date's rehearsals

Command is cli.Cli

// The register has nothing on what the command line asked about.
data NotFound { message: Text }

fn show_evening(text: Str, date: Date) -> Text {
  evenings = History.replay(register.parse(text)).evenings.filter(evening => evening.date == date)
  if evenings.is_empty() { fail NotFound { message: "there's no rehearsal on {date}" } }
  cross_check.check(text, evenings)
  evenings.map(report.positions).join("\n")
}

fn run(command: Command) -> Text {
  match command {
    :evening(file, date) => show_evening(io.read_text(file.path()), date)
  }
}

// Prints the message on standard error, with any control characters escaped, and returns the code.
fn report_error(exit_code: u8, message: Str) -> u8 {
  io.report(exit_code, "choir: {system.unquoted_line(message)}")
}

fn main() -> u8 {
  command = cli.read<Command>("choir") catch e { return cli.report(e) }
  output = run(command) catch failure {
    return match failure {
      BadLine(bad) => report_error(1, "line {bad.line}: {bad.problem.message}")
      BadChange(bad) => report_error(1, "line {bad.line}: {bad.misfit.message}")
      io.Error(e) => report_error(2, "{e}")
      NotFound(e) => report_error(2, e.message)
      CheckError(e) => report_error(4, e.message())
    }
  }

  io.write_stdout(output) catch e { return report_error(3, "the output is incomplete: {e}") }
  0
}
